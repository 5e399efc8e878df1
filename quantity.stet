// Reads quantities from suppliers' returns, and rewrites them in a report's units.
