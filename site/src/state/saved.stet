// The workbook, which is kept in the browser.
import storage
import /site/src/rules/example { example }
import /site/src/rules/workbook { read_workbook }

live slot = storage.slot("workbook", example(), from_text: read_workbook)

pub live workbook = @slot.value
