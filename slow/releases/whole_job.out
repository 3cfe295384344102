dropped: true
8 proposals
log weight 0, 4 visits, share 0.5, error 0.5
log weight 0, 4 visits, share 0.5, error 0.5
