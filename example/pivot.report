PASS: check_towers meets its deadline
  Bound     1,924  cycles
  Deadline  2,000  cycles
  Margin       76  cycles

Costliest route
  One call of check_towers: 1,924 cycles
        2  lines 5-6
    1,680  7 repeats of check_towers.next_tower, at 240 each
        4  line 8
      189  inside read_angle
        8  lines 9-13
       35  inside drive_motor
        6  lines 15-17, returning
  One repeat of check_towers.next_tower: 240 cycles
        4  line 8
      189  inside read_angle
        8  lines 9-13
       35  inside drive_motor
        4  lines 15-16, jumping to next_tower
  One call of drive_motor: 35 cycles
       35  lines 42-48, returning
  One call of read_angle: 189 cycles
        5  lines 24-26
      135  3 repeats of read_angle.sample, at 45 each
        3  line 28
       30  5 repeats of read_angle.wait, at 6 each
       16  lines 30-38, returning
  One repeat of read_angle.sample: 45 cycles
        3  line 28
       30  5 repeats of read_angle.wait, at 6 each
       12  lines 30-35, jumping to sample
  One repeat of read_angle.wait: 6 cycles
        6  lines 30-31, jumping to wait

Breakdown
  Part                     Runs  Own cycles  Total
  check_towers                1          20     20
  check_towers.next_tower     7          16    112
  drive_motor                 8          35    280
  read_angle                  8          24    192
  read_angle.sample          24          15    360
  read_angle.wait           160           6    960
  Bound                                      1,924
