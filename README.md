# Steady Speeds Between Ports
Spreads a cruise's spare time across its sea legs to save fuel. SPEC.md has the brief, and NOTES.md
the rules.
