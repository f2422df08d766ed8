import widgets/dialog
import ./clippings
import ./views/adding
import ./views/editor
import ./views/front
import ./views/layout { Layout, Missing }
import ./views/reading
import ./views/reading_list
import ./views/workbench

// No screen removes an article without asking.
claim before clippings.remove(_) { dialog.confirm returned true }

view NotFound() at else in Layout { <Missing/> }
