# Who Sits Out Saturday

Reads league and cup match reports, and works out which players are suspended for the coming weekend.
