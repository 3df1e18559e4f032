# Pointing model, in arcseconds. True position = mount reading + corrections.
IH=311.4
ID=-237.8
CH=93.7
NP=-53.0
MA=178.0
ME=-421.2
