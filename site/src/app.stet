import ./views/front
import ./views/layout { Layout, Missing }
import ./views/reading
import ./views/reading_list

view NotFound() at else in Layout { <Missing/> }
