// Compiles a scheme of transformations between cocoa butter's crystal forms into rates, exact
// derivatives and conserved totals, for a numerical solver in C.
