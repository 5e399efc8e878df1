# quantity
Reads quantities from suppliers' sustainability returns, and rewrites them in a report's units.
