#!/bin/sh
# Searches the airport example, at the sizes that the limit has to leave room for.
set -eu

# Takes the search's window, the limits on passes and on chance, and any of the groups' own.
search() {
  sed "s/\"allowed\".*/\"search\": {\"window\": $1}, \"allowed\": {\"passes\": $2, \"percent\": $3}/" \
    "$(dirname "$0")/../examples/airport.json" |
    sed "s/\"share\": 8/&${4:+, \"allowed\": $4}/" | "$PROGRAM" - > out
}

search 4 2 30
diff - out <<'END'
Per boat
Rule                                                Empty seats    Gain  Seats filled  Leave full  Spare bags
strict order                                             1.5631  0.0000        84.37%      31.61%      1.8493
next solo                                                1.4126  0.1505        85.87%      36.89%      1.6683
next party                                               1.1123  0.4508        88.88%      42.23%      1.3070
first of 3                                               0.8350  0.7281        91.65%      51.66%      0.9733
largest of 3                                             0.8098  0.7533        91.90%      52.96%      0.9430
anyone of 4                                              0.6840  0.8790        93.16%      57.87%      0.7917
found: window 2, first, max_people 2, max_passes 2       1.0665  0.4966        89.34%      44.47%      1.2518

Chance of being passed over (and the most times it can happen to one party)
Rule                                                     solo     couple  cruise pair      family        group
strict order                                            never      never        never       never        never
next solo                                               never  1.65% (1)    4.57% (3)   6.49% (4)    9.94% (5)
next party                                              never  1.61% (1)    9.49% (1)  15.93% (1)   32.41% (1)
first of 3                                              never  4.03% (1)   21.44% (2)  31.69% (2)   47.59% (2)
largest of 3                                        5.39% (2)  4.17% (2)   21.55% (2)  31.54% (2)   47.95% (2)
anyone of 4                                             never  7.40% (1)   30.63% (6)  41.97% (7)  56.21% (13)
found: window 2, first, max_people 2, max_passes 2      never  1.56% (1)    9.47% (2)  15.50% (2)   28.09% (2)

Best rule for each limit on passes
Rule                                                Limit  Empty seats    Gain
strict order                                            0       1.5631  0.0000
found: window 2, first, max_people 2, max_passes 1      1       1.1502  0.4129
found: window 2, first, max_people 2, max_passes 2      2       1.0665  0.4966

Best rule for each limit on chance
Rule                                                   Limit  Empty seats    Gain
strict order                                           0.00%       1.5631  0.0000
found: window 2, first, max_people 1, max_passes 2     9.94%       1.4144  0.1487
found: window 3, first, max_people 1, max_passes 1    20.48%       1.3498  0.2133
found: window 3, first, max_people 1, max_passes 2    20.67%       1.3138  0.2493
found: window 2, first, max_people 2, max_passes 2    28.10%       1.0665  0.4966
found: window 2, first, max_people 4, max_passes 2    32.43%       1.0247  0.5384
found: window 3, first, max_people 2, max_passes 1    44.68%       1.0072  0.5559
found: window 3, largest, max_people 2, max_passes 1  44.86%       0.9825  0.5806
found: window 3, first, max_people 2, max_passes 2    45.47%       0.8632  0.6998
found: window 3, largest, max_people 2, max_passes 2  45.61%       0.8465  0.7165
first of 3                                            47.59%       0.8350  0.7281
largest of 3                                          47.95%       0.8098  0.7533
found: window 4, first, max_people 2, max_passes 2    54.79%       0.7733  0.7898
found: window 4, largest, max_people 2, max_passes 2  55.48%       0.7460  0.8171
found: window 4, largest, max_people 4, max_passes 2  56.49%       0.7127  0.8504

Decimals are rounded from exact fractions, which --exact prints.

Not acceptable: next solo. "cruise pair" can be passed 3 times, and the limit is 2.
Not acceptable: next party. "group" has a 32.41% chance of being passed, which is over 30.00%.
Not acceptable: first of 3. "family" has a 31.69% chance of being passed, which is over 30.00%.
Not acceptable: largest of 3. "family" has a 31.54% chance of being passed, which is over 30.00%.
Not acceptable: anyone of 4. "cruise pair" can be passed 6 times, and the limit is 2.
Recommended: found: window 2, first, max_people 2, max_passes 2. It fills 0.4966 more seats per boat than strict order.
END

search 6 2 50
cat out
grep -q '^found: window 6, largest, max_people 4, max_passes 2 ' out
grep -q '^Recommended: largest of 3\. It fills 0\.7533 ' out

search 4 1000000 50
cat out
grep -q '^found: window 4, largest, max_people 4, max_passes 13 ' out
grep -q '^Recommended: found: window 3, largest, max_people 4, max_passes 9\. It fills 0\.7838 ' out

# The groups' own limit has the search try more rules, though the other types can't accept them.
search 5 2 35 '{"passes": 5, "percent": 50}'
cat out
grep -q '^Recommended: largest of 3\. It fills 0\.7533 ' out

# With no real limit for the groups, the window can be as large as it can without theirs.
search 6 2 50 '{"passes": 1000000}'
grep -q '^Recommended: largest of 3\. It fills 0\.7533 ' out
