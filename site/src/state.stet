// The sheet that's open, which is saved in the browser, and what follows from it.
import storage
import ./rules/cost
import ./rules/example
import ./rules/quote { Pair }
import ./rules/verdict { judge }

live saved = storage.slot("sheet", example.office())

pub live sheet = @saved.value
pub live term = @sheet.term
pub live totals = Pair { a: cost.total(@sheet, :a, @term), b: cost.total(@sheet, :b, @term) }
pub live outcome = judge(@sheet, @term)
