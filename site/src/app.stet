import ./views/front
import ./views/layout { Layout, Missing }

view NotFound() at else in Layout { <Missing/> }
