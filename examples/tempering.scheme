# A theory of tempering, with T in degrees Celsius and time in minutes. The melting points are
# typical of cocoa butter. The rate constants are made up.

form melt, alpha, beta', beta_V, beta_VI

let mobility = exp(-4000 * (1 / (T + 273.15) - 1 / 300))

# How far each form is below its melting point.
let under_alpha = 23.3 - T
let under_beta' = 27.5 - T
let under_V = 33.8 - T

# The unstable forms come first, and melt again when they're warmed.
freeze_alpha: melt -> alpha at mobility * melt * if(under_alpha > 0, 0.2 * exp(-30 / under_alpha^2), 0)
freeze_beta': melt -> beta' at mobility * melt * if(under_beta' > 0, 0.02 * exp(-4 / under_beta'^2), 0)
melt_alpha: alpha -> melt at 0.5 * max(-under_alpha, 0) * alpha
melt_beta': beta' -> melt at 0.5 * max(-under_beta', 0) * beta'
melt_V: beta_V -> melt at 0.5 * max(-under_V, 0) * beta_V

# Each solid slowly turns into a more stable one.
ripen_alpha: alpha -> beta' at 0.05 * mobility * alpha
ripen_beta': beta' -> beta_V at 0.004 * mobility * beta'
bloom: beta_V -> beta_VI at 1e-6 * mobility * beta_V

# Form V grows on the surface of its own crystals.
grow_V: melt + beta_V -> 2 beta_V
  at 0.02 * mobility * max(under_V, 0) * melt * max(beta_V, 0)^(2/3)
