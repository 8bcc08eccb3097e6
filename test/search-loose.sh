#!/bin/sh
# Searches the airport example with no real limit on passes for some types, within 10 s each time.
set -eu

airport=$(dirname "$0")/../examples/airport.json

without_rules() { sed '/"rules"/,/\]/d' "$airport"; }

# Reads a stand. Takes the search's window, and a pattern for the names of the types that may wait.
search() {
  sed "s/\"allowed\"/\"search\": {\"window\": $1}, &/" |
    sed -E "s/\"name\": \"($2)\",/& \"allowed\": {\"passes\": 1000000},/" |
    timeout 10 "$PROGRAM" - > out || { echo "$2: exit code $?"; exit 1; }
}

cat > expected <<'END'
Per boat
Rule          Empty seats    Gain  Seats filled  Leave full  Spare bags
strict order       1.5631  0.0000        84.37%      31.61%      1.8493
next solo          1.4126  0.1505        85.87%      36.89%      1.6683
next party         1.1123  0.4508        88.88%      42.23%      1.3070
first of 3         0.8350  0.7281        91.65%      51.66%      0.9733
largest of 3       0.8098  0.7533        91.90%      52.96%      0.9430
anyone of 4        0.6840  0.8790        93.16%      57.87%      0.7917

Chance of being passed over (and the most times it can happen to one party)
Rule               solo     couple  cruise pair      family        group
strict order      never      never        never       never        never
next solo         never  1.65% (1)    4.57% (3)   6.49% (4)    9.94% (5)
next party        never  1.61% (1)    9.49% (1)  15.93% (1)   32.41% (1)
first of 3        never  4.03% (1)   21.44% (2)  31.69% (2)   47.59% (2)
largest of 3  5.39% (2)  4.17% (2)   21.55% (2)  31.54% (2)   47.95% (2)
anyone of 4       never  7.40% (1)   30.63% (6)  41.97% (7)  56.21% (13)

Best rule for each limit on passes
Rule                                                  Limit  Empty seats    Gain
strict order                                              0       1.5631  0.0000
found: window 3, largest, max_people 4, max_passes 1      1       0.9445  0.6185
largest of 3                                              2       0.8098  0.7533

Best rule for each limit on chance
Rule                                                   Limit  Empty seats    Gain
strict order                                           0.00%       1.5631  0.0000
found: window 2, first, max_people 1, max_passes 2     9.94%       1.4144  0.1487
found: window 3, first, max_people 1, max_passes 1    20.48%       1.3498  0.2133
found: window 3, first, max_people 1, max_passes 2    20.67%       1.3138  0.2493
found: window 2, first, max_people 2, max_passes 2    28.10%       1.0665  0.4966
found: window 2, first, max_people 4, max_passes 2    32.43%       1.0247  0.5384
found: window 3, first, max_people 2, max_passes 1    44.68%       1.0072  0.5559
found: window 3, largest, max_people 2, max_passes 1  44.86%       0.9825  0.5806
found: window 3, first, max_people 2, max_passes 2    45.47%       0.8632  0.6998
found: window 3, largest, max_people 2, max_passes 2  45.61%       0.8465  0.7165
first of 3                                            47.59%       0.8350  0.7281
largest of 3                                          47.95%       0.8098  0.7533
found: window 4, first, max_people 2, max_passes 2    54.79%       0.7733  0.7898
found: window 4, largest, max_people 2, max_passes 2  55.48%       0.7460  0.8171
found: window 4, largest, max_people 4, max_passes 2  56.49%       0.7127  0.8504
found: window 5, first, max_people 4, max_passes 2    60.53%       0.7116  0.8514
found: window 5, largest, max_people 2, max_passes 2  61.40%       0.6937  0.8694
found: window 5, largest, max_people 4, max_passes 2  61.65%       0.6596  0.9035

Decimals are rounded from exact fractions, which --exact prints.

Not acceptable: next solo. "cruise pair" can be passed 3 times, and the limit is 2.
Not acceptable: anyone of 4. "cruise pair" can be passed 6 times, and the limit is 2.
Recommended: largest of 3. It fills 0.7533 more seats per boat than strict order.
END

# Each rule that passes anyone more than twice does so to one of the other four types.
for type in nobody solo couple 'cruise pair' family group; do
  search 5 "$type" < "$airport"

  # A reason names the first type that's over its own limit.
  if [ "$type" = 'cruise pair' ]; then
    sed 's/"cruise pair" can be passed 3/"family" can be passed 4/
      s/"cruise pair" can be passed 6/"family" can be passed 7/' expected | diff - out
  else
    diff expected out
  fi
done

without_rules | search 5 group
diff - out <<'END'
Per boat
Rule                                                  Empty seats    Gain  Seats filled  Leave full  Spare bags
strict order                                               1.5631  0.0000        84.37%      31.61%      1.8493
found: window 3, largest, max_people 4, max_passes 2       0.8098  0.7533        91.90%      52.96%      0.9430

Chance of being passed over (and the most times it can happen to one party)
Rule                                                       solo     couple  cruise pair      family       group
strict order                                              never      never        never       never       never
found: window 3, largest, max_people 4, max_passes 2  5.39% (2)  4.17% (2)   21.55% (2)  31.54% (2)  47.95% (2)

Best rule for each limit on passes
Rule                                                  Limit  Empty seats    Gain
strict order                                              0       1.5631  0.0000
found: window 3, largest, max_people 4, max_passes 1      1       0.9445  0.6185
found: window 3, largest, max_people 4, max_passes 2      2       0.8098  0.7533

Best rule for each limit on chance
Rule                                                   Limit  Empty seats    Gain
strict order                                           0.00%       1.5631  0.0000
found: window 2, first, max_people 1, max_passes 2     9.94%       1.4144  0.1487
found: window 3, first, max_people 1, max_passes 1    20.48%       1.3498  0.2133
found: window 3, first, max_people 1, max_passes 2    20.67%       1.3138  0.2493
found: window 2, first, max_people 2, max_passes 2    28.10%       1.0665  0.4966
found: window 2, first, max_people 4, max_passes 2    32.43%       1.0247  0.5384
found: window 3, first, max_people 2, max_passes 1    44.68%       1.0072  0.5559
found: window 3, largest, max_people 2, max_passes 1  44.86%       0.9825  0.5806
found: window 3, first, max_people 2, max_passes 2    45.47%       0.8632  0.6998
found: window 3, largest, max_people 2, max_passes 2  45.61%       0.8465  0.7165
found: window 3, first, max_people 4, max_passes 2    47.59%       0.8350  0.7281
found: window 3, largest, max_people 4, max_passes 2  47.95%       0.8098  0.7533
found: window 4, first, max_people 2, max_passes 2    54.79%       0.7733  0.7898
found: window 4, largest, max_people 2, max_passes 2  55.48%       0.7460  0.8171
found: window 4, largest, max_people 4, max_passes 2  56.49%       0.7127  0.8504
found: window 5, first, max_people 4, max_passes 2    60.53%       0.7116  0.8514
found: window 5, largest, max_people 2, max_passes 2  61.40%       0.6937  0.8694
found: window 5, largest, max_people 4, max_passes 2  61.65%       0.6596  0.9035

Decimals are rounded from exact fractions, which --exact prints.

Recommended: found: window 3, largest, max_people 4, max_passes 2. It fills 0.7533 more seats per boat than strict order.
END

# With all three of the types that wait longest, the loose limits do buy something.
without_rules | search 3 'cruise pair|family|group'
diff - out <<'END'
Per boat
Rule                                                  Empty seats    Gain  Seats filled  Leave full  Spare bags
strict order                                               1.5631  0.0000        84.37%      31.61%      1.8493
found: window 3, largest, max_people 4, max_passes 9       0.7793  0.7838        92.21%      54.36%      0.9063

Chance of being passed over (and the most times it can happen to one party)
Rule                                                       solo     couple  cruise pair      family       group
strict order                                              never      never        never       never       never
found: window 3, largest, max_people 4, max_passes 9  5.51% (2)  4.14% (2)   21.69% (3)  31.53% (4)  48.15% (9)

Best rule for each limit on passes
Rule                                                  Limit  Empty seats    Gain
strict order                                              0       1.5631  0.0000
found: window 3, first, max_people 4, max_passes 9        1       0.8004  0.7627
found: window 3, largest, max_people 4, max_passes 9      2       0.7793  0.7838

Best rule for each limit on chance
Rule                                                   Limit  Empty seats    Gain
strict order                                           0.00%       1.5631  0.0000
found: window 2, first, max_people 1, max_passes 5     9.94%       1.4126  0.1505
found: window 3, first, max_people 1, max_passes 1    20.48%       1.3498  0.2133
found: window 3, first, max_people 1, max_passes 2    20.67%       1.3138  0.2493
found: window 2, first, max_people 2, max_passes 2    28.10%       1.0665  0.4966
found: window 2, first, max_people 2, max_passes 5    28.11%       1.0571  0.5059
found: window 2, first, max_people 4, max_passes 2    32.43%       1.0247  0.5384
found: window 2, first, max_people 4, max_passes 5    32.47%       1.0150  0.5481
found: window 3, first, max_people 2, max_passes 1    44.68%       1.0072  0.5559
found: window 3, largest, max_people 2, max_passes 1  44.86%       0.9825  0.5806
found: window 3, first, max_people 2, max_passes 2    45.47%       0.8632  0.6998
found: window 3, first, max_people 2, max_passes 3    45.55%       0.8368  0.7263
found: window 3, first, max_people 2, max_passes 9    45.56%       0.8300  0.7330
found: window 3, largest, max_people 2, max_passes 3  45.66%       0.8220  0.7411
found: window 3, largest, max_people 2, max_passes 9  45.67%       0.8155  0.7475
found: window 3, first, max_people 4, max_passes 3    47.75%       0.8072  0.7559
found: window 3, first, max_people 4, max_passes 4    47.78%       0.8015  0.7615
found: window 3, first, max_people 4, max_passes 9    47.79%       0.8004  0.7627
found: window 3, largest, max_people 4, max_passes 3  48.11%       0.7852  0.7778
found: window 3, largest, max_people 4, max_passes 4  48.14%       0.7802  0.7829
found: window 3, largest, max_people 4, max_passes 9  48.15%       0.7793  0.7838

Decimals are rounded from exact fractions, which --exact prints.

Recommended: found: window 3, largest, max_people 4, max_passes 9. It fills 0.7838 more seats per boat than strict order.
END
