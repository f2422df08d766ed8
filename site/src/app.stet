import ./views/front
import ./views/layout { Layout, Missing }
import ./views/reading

view NotFound() at else in Layout { <Missing/> }
