; How many times each loop may go back to its label, each time that it's entered.
check_towers.next_tower  7  ; eight towers
read_angle.sample        3  ; four readings
read_angle.wait          5  ; A conversion is done by the sixth poll.
