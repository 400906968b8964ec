// What each method of planning returns.

// Steps that combine all the pieces, and their total cost. Each comes after those that it needs,
// but they aren't yet scheduled or checked. `S` is a Step of two slots, or a wide step's Inputs.
pub data Proposal<S: Owned> { steps: List<S>, cost: i128 }
