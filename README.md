# foldplan
Plans which neighbors to combine first when folding a list of differently sized pieces, and then
runs the plan with your own combining function.
