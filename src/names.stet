// Who has which name.
