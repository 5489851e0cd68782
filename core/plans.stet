// What a search runs, once its query has been translated.
import ./formulas { Formula }
import ./mandatory { Mandatory }

// It names each condition by its position, and has a cost for each.
pub data Plan { formula: Formula, mandatory: Mandatory, costs: List<Size> }
