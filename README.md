# Label form
A full-screen form for cosmetic formulas, which builds an ingredient list for each export market.
