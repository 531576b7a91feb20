OK 1
ann 2246
OK 16
add_to_10 1500 300
subtract_to_10 1600 300
add_to_20 1700 600
subtract_to_20 1789 600
add_2_digit 1819 86400
subtract_2_digit 1875 86400
tables_to_5 2071 300
add_carrying 2200 86400
subtract_borrowing 2300 86400
tables_to_12 2400 600
division_facts 2500 600
add_3_digit 2600 86400
subtract_3_digit 2700 86400
short_multiplication 2800 86400
short_division 2900 86400
long_multiplication 3000 86400
OK 0
OK 5
overall 2246 11 0
subtract_to_20 2156 1 0
add_2_digit 2081 3 0
subtract_2_digit 2214 6 0
tables_to_5 2249 1 0
OK 0
