import ./views/adding
import ./views/front
import ./views/layout { Layout, Missing }
import ./views/reading
import ./views/reading_list
import ./views/workbench

view NotFound() at else in Layout { <Missing/> }
