4 proposals, step 0.5, tour 3
2 visits, 0 in the test, penalty 2, share 0.5
2 visits, 0 in the test, penalty 2, share 0.5
the random number must be from 0 to 1: still 4 proposals
the save is shorter than it should be
dropped (false, true, false): 1 bin, 4 proposals, step 0.5, tour 0
4 proposals, step 0.5, tour 3
2 visits, 0 in the test, penalty 2, share 0.5
2 visits, 0 in the test, penalty 2, share 0.5
the random number must be from 0 to 1: still 4 proposals
the save is shorter than it should be
dropped (false, true, false): 1 bin, 4 proposals, step 0.5, tour 0
4 proposals, step 0.5, tour 3
2 visits, 0 in the test, penalty 2, share 0.5
2 visits, 0 in the test, penalty 2, share 0.5
the random number must be from 0 to 1: still 4 proposals
the save is shorter than it should be
dropped (false, true, false): 1 bin, 4 proposals, step 0.5, tour 0
4 proposals, step 0.5, tour 3
2 visits, 0 in the test, penalty 2, share 0.5
2 visits, 0 in the test, penalty 2, share 0.5
the random number must be from 0 to 1: still 4 proposals
the save is shorter than it should be
dropped (false, true, false): 1 bin, 4 proposals, step 0.5, tour 0
