# Cocoa butter rate equations
A library for C that compiles a scheme of transformations between crystal forms into rates, exact derivatives and conserved totals.
