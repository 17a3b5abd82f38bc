// The rules in NOTES.md, in terms for claims to use. They're written from the notes, and call none
// of the code that they judge, so that one slip can't change both. The one function that they
// borrow is `Estate.with_move`, which says why that's safe.
//
// There's a part for each subject, and none uses a later one.
part rules/homes, rules/moves, rules/swaps, rules/years, rules/score, rules/chains, rules/safeguards

import ./blocks { Address, Block, Plot, PlotNumber, plot_count }
import ./designs { Design }
import ./estate { Estate, Household, Id, Impasse, Plots, Refusal }
import ./families { Family }
import ./offers { Move, Offer }
import ./tally { Tally }
