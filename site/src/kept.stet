// The list of kept prints, which outlasts a visit and which all tabs share.
