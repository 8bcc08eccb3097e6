#!/bin/sh
# Searches the airport example, at the sizes that the budget has to leave room for, and with no real
# limit on passes for some types.
. "$(dirname "$0")/helpers.sh"

loose='{"passes": 1000000}'

# What a window of 5 gives with 2 passes, if no rule is listed.
chance_table() {
  cat <<'END'
Best rule for each limit on chance
Rule                                                   Limit  Empty seats    Gain
strict order                                           0.00%       1.5631  0.0000
found: window 2, first, max_people 1, max_passes 2     9.94%       1.4144  0.1487
found: window 3, first, max_people 1, max_passes 1    20.48%       1.3498  0.2133
found: window 3, first, max_people 1, max_passes 2    20.67%       1.3138  0.2493
found: window 2, first, max_people 2, max_passes 2    28.10%       1.0665  0.4966
found: window 2, first, max_people 4, max_passes 2    32.43%       1.0247  0.5384
found: window 3, first, max_people 2, max_passes 1    44.68%       1.0072  0.5559
found: window 3, largest, max_people 2, max_passes 1  44.86%       0.9825  0.5806
found: window 3, first, max_people 2, max_passes 2    45.47%       0.8632  0.6998
found: window 3, largest, max_people 2, max_passes 2  45.61%       0.8465  0.7165
found: window 3, first, max_people 4, max_passes 2    47.59%       0.8350  0.7281
found: window 3, largest, max_people 4, max_passes 2  47.95%       0.8098  0.7533
found: window 4, first, max_people 2, max_passes 2    54.79%       0.7733  0.7898
found: window 4, largest, max_people 2, max_passes 2  55.48%       0.7460  0.8171
found: window 4, largest, max_people 4, max_passes 2  56.49%       0.7127  0.8504
found: window 5, first, max_people 4, max_passes 2    60.53%       0.7116  0.8514
found: window 5, largest, max_people 2, max_passes 2  61.40%       0.6937  0.8694
found: window 5, largest, max_people 4, max_passes 2  61.65%       0.6596  0.9035
END
}

# Two of the airport's listed rules take the place of found ones that they tie with.
chance_table_with_listed() {
  chance_table | sed "
    s/^found: window 3, first, max_people 4, max_passes 2  /$(printf %-52s 'first of 3')/
    s/^found: window 3, largest, max_people 4, max_passes 2/$(printf %-52s 'largest of 3')/"
}

# The operator's limits hold for every type.

stand search_window=4 allowed='{"passes": 2, "percent": 30}' | solve
diff - out <<END
Per boat
Rule                                                Empty seats    Gain  Seats filled  Leave full  Spare bags
strict order                                             1.5631  0.0000        84.37%      31.61%      1.8493
next solo                                                1.4126  0.1505        85.87%      36.89%      1.6683
next party                                               1.1123  0.4508        88.88%      42.23%      1.3070
first of 3                                               0.8350  0.7281        91.65%      51.66%      0.9733
largest of 3                                             0.8098  0.7533        91.90%      52.96%      0.9430
anyone of 4                                              0.6840  0.8790        93.16%      57.87%      0.7917
found: window 2, first, max_people 2, max_passes 2       1.0665  0.4966        89.34%      44.47%      1.2518

Chance of being passed over (and the most times it can happen to one party)
Rule                                                     solo     couple  cruise pair      family        group
strict order                                            never      never        never       never        never
next solo                                               never  1.65% (1)    4.57% (3)   6.49% (4)    9.94% (5)
next party                                              never  1.61% (1)    9.49% (1)  15.93% (1)   32.41% (1)
first of 3                                              never  4.03% (1)   21.44% (2)  31.69% (2)   47.59% (2)
largest of 3                                        5.39% (2)  4.17% (2)   21.55% (2)  31.54% (2)   47.95% (2)
anyone of 4                                             never  7.40% (1)   30.63% (6)  41.97% (7)  56.21% (13)
found: window 2, first, max_people 2, max_passes 2      never  1.56% (1)    9.47% (2)  15.50% (2)   28.09% (2)

Best rule for each limit on passes
Rule                                                Limit  Empty seats    Gain
strict order                                            0       1.5631  0.0000
found: window 2, first, max_people 2, max_passes 1      1       1.1502  0.4129
found: window 2, first, max_people 2, max_passes 2      2       1.0665  0.4966

$(chance_table_with_listed | grep -v '^found: window 5')

Decimals are rounded from exact fractions, which --exact prints.

Not acceptable: next solo. "cruise pair" can be passed 3 times, and the limit is 2.
Not acceptable: next party. "group" has a 32.41% chance of being passed, which is over 30.00%.
Not acceptable: first of 3. "family" has a 31.69% chance of being passed, which is over 30.00%.
Not acceptable: largest of 3. "family" has a 31.54% chance of being passed, which is over 30.00%.
Not acceptable: anyone of 4. "cruise pair" can be passed 6 times, and the limit is 2.
Recommended: found: window 2, first, max_people 2, max_passes 2. It fills 0.4966 more seats per boat than strict order.
END

stand search_window=5 | solve_within 10
cat > window-5 <<END
Per boat
Rule          Empty seats    Gain  Seats filled  Leave full  Spare bags
strict order       1.5631  0.0000        84.37%      31.61%      1.8493
next solo          1.4126  0.1505        85.87%      36.89%      1.6683
next party         1.1123  0.4508        88.88%      42.23%      1.3070
first of 3         0.8350  0.7281        91.65%      51.66%      0.9733
largest of 3       0.8098  0.7533        91.90%      52.96%      0.9430
anyone of 4        0.6840  0.8790        93.16%      57.87%      0.7917

Chance of being passed over (and the most times it can happen to one party)
Rule               solo     couple  cruise pair      family        group
strict order      never      never        never       never        never
next solo         never  1.65% (1)    4.57% (3)   6.49% (4)    9.94% (5)
next party        never  1.61% (1)    9.49% (1)  15.93% (1)   32.41% (1)
first of 3        never  4.03% (1)   21.44% (2)  31.69% (2)   47.59% (2)
largest of 3  5.39% (2)  4.17% (2)   21.55% (2)  31.54% (2)   47.95% (2)
anyone of 4       never  7.40% (1)   30.63% (6)  41.97% (7)  56.21% (13)

Best rule for each limit on passes
Rule                                                  Limit  Empty seats    Gain
strict order                                              0       1.5631  0.0000
found: window 3, largest, max_people 4, max_passes 1      1       0.9445  0.6185
largest of 3                                              2       0.8098  0.7533

$(chance_table_with_listed)

Decimals are rounded from exact fractions, which --exact prints.

Not acceptable: next solo. "cruise pair" can be passed 3 times, and the limit is 2.
Not acceptable: anyone of 4. "cruise pair" can be passed 6 times, and the limit is 2.
Recommended: largest of 3. It fills 0.7533 more seats per boat than strict order.
END
diff window-5 out

stand search_window=6 | solve
expect_line out '^found: window 6, largest, max_people 4, max_passes 2 '
expect_line out '^Recommended: largest of 3\. It fills 0\.7533 '

stand search_window=4 allowed='{"passes": 1000000, "percent": 50}' | solve
expect_line out '^found: window 4, largest, max_people 4, max_passes 13 '
expect_line out '^Recommended: found: window 3, largest, max_people 4, max_passes 9\. It fills 0\.7838 '

# One type has a looser limit of its own. That buys nothing, since each rule that passes anyone more
# than twice does so to one of the other four types.

for type in solo couple family group; do
  stand parties="$(airport_parties "$type=$loose")" search_window=5 | solve_within 10
  diff window-5 out
done

# A reason names the first type that's over its own limit.
stand parties="$(airport_parties cruise_pair="$loose")" search_window=5 | solve_within 10
sed 's/"cruise pair" can be passed 3/"family" can be passed 4/
  s/"cruise pair" can be passed 6/"family" can be passed 7/' window-5 | diff - out

stand parties="$(airport_parties group='{"passes": 5, "percent": 50}')" search_window=5 \
  allowed='{"passes": 2, "percent": 35}' | solve
expect_line out '^Recommended: largest of 3\. It fills 0\.7533 '

# The window can be as large as it can without that limit.
stand parties="$(airport_parties group="$loose")" search_window=6 | solve
expect_line out '^Recommended: largest of 3\. It fills 0\.7533 '

stand parties="$(airport_parties group="$loose")" rules= search_window=5 | solve_within 10
diff - out <<END
Per boat
Rule                                                  Empty seats    Gain  Seats filled  Leave full  Spare bags
strict order                                               1.5631  0.0000        84.37%      31.61%      1.8493
found: window 3, largest, max_people 4, max_passes 2       0.8098  0.7533        91.90%      52.96%      0.9430

Chance of being passed over (and the most times it can happen to one party)
Rule                                                       solo     couple  cruise pair      family       group
strict order                                              never      never        never       never       never
found: window 3, largest, max_people 4, max_passes 2  5.39% (2)  4.17% (2)   21.55% (2)  31.54% (2)  47.95% (2)

Best rule for each limit on passes
Rule                                                  Limit  Empty seats    Gain
strict order                                              0       1.5631  0.0000
found: window 3, largest, max_people 4, max_passes 1      1       0.9445  0.6185
found: window 3, largest, max_people 4, max_passes 2      2       0.8098  0.7533

$(chance_table)

Decimals are rounded from exact fractions, which --exact prints.

Recommended: found: window 3, largest, max_people 4, max_passes 2. It fills 0.7533 more seats per boat than strict order.
END

# All three of the types that wait longest have loose limits, and that does buy something.

stand parties="$(airport_parties cruise_pair="$loose" family="$loose" group="$loose")" rules= \
  search_window=3 | solve_within 10
diff - out <<'END'
Per boat
Rule                                                  Empty seats    Gain  Seats filled  Leave full  Spare bags
strict order                                               1.5631  0.0000        84.37%      31.61%      1.8493
found: window 3, largest, max_people 4, max_passes 9       0.7793  0.7838        92.21%      54.36%      0.9063

Chance of being passed over (and the most times it can happen to one party)
Rule                                                       solo     couple  cruise pair      family       group
strict order                                              never      never        never       never       never
found: window 3, largest, max_people 4, max_passes 9  5.51% (2)  4.14% (2)   21.69% (3)  31.53% (4)  48.15% (9)

Best rule for each limit on passes
Rule                                                  Limit  Empty seats    Gain
strict order                                              0       1.5631  0.0000
found: window 3, first, max_people 4, max_passes 9        1       0.8004  0.7627
found: window 3, largest, max_people 4, max_passes 9      2       0.7793  0.7838

Best rule for each limit on chance
Rule                                                   Limit  Empty seats    Gain
strict order                                           0.00%       1.5631  0.0000
found: window 2, first, max_people 1, max_passes 5     9.94%       1.4126  0.1505
found: window 3, first, max_people 1, max_passes 1    20.48%       1.3498  0.2133
found: window 3, first, max_people 1, max_passes 2    20.67%       1.3138  0.2493
found: window 2, first, max_people 2, max_passes 2    28.10%       1.0665  0.4966
found: window 2, first, max_people 2, max_passes 5    28.11%       1.0571  0.5059
found: window 2, first, max_people 4, max_passes 2    32.43%       1.0247  0.5384
found: window 2, first, max_people 4, max_passes 5    32.47%       1.0150  0.5481
found: window 3, first, max_people 2, max_passes 1    44.68%       1.0072  0.5559
found: window 3, largest, max_people 2, max_passes 1  44.86%       0.9825  0.5806
found: window 3, first, max_people 2, max_passes 2    45.47%       0.8632  0.6998
found: window 3, first, max_people 2, max_passes 3    45.55%       0.8368  0.7263
found: window 3, first, max_people 2, max_passes 9    45.56%       0.8300  0.7330
found: window 3, largest, max_people 2, max_passes 3  45.66%       0.8220  0.7411
found: window 3, largest, max_people 2, max_passes 9  45.67%       0.8155  0.7475
found: window 3, first, max_people 4, max_passes 3    47.75%       0.8072  0.7559
found: window 3, first, max_people 4, max_passes 4    47.78%       0.8015  0.7615
found: window 3, first, max_people 4, max_passes 9    47.79%       0.8004  0.7627
found: window 3, largest, max_people 4, max_passes 3  48.11%       0.7852  0.7778
found: window 3, largest, max_people 4, max_passes 4  48.14%       0.7802  0.7829
found: window 3, largest, max_people 4, max_passes 9  48.15%       0.7793  0.7838

Decimals are rounded from exact fractions, which --exact prints.

Recommended: found: window 3, largest, max_people 4, max_passes 9. It fills 0.7838 more seats per boat than strict order.
END
