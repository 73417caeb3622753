# One decision to a line.
fuel_cut = overspeed or fire
relight  = flameout and (windmilling or starter) and not fuel_cut
