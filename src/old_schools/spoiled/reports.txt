OK 30
pupil-0 1652
pupil-1 2061
pupil-10 2267
pupil-11 2231
pupil-12 2202
pupil-13 2177
pupil-14 2152
pupil-15 2138
pupil-16 2124
pupil-17 2113
pupil-18 2104
pupil-19 2099
pupil-2 2236
pupil-20 2096
pupil-21 2093
pupil-22 2086
pupil-23 2083
pupil-24 2077
pupil-25 2074
pupil-26 2077
pupil-27 2070
pupil-28 2068
pupil-29 2069
pupil-3 2328
pupil-4 2433
pupil-5 2630
pupil-6 2718
pupil-7 2514
pupil-8 2378
pupil-9 2305
OK 16
add_to_10 2893 300
subtract_to_10 2895 300
add_to_20 2893 600
subtract_to_20 2892 600
add_2_digit 1123 86400
subtract_2_digit 1277 86400
tables_to_5 1294 300
add_carrying 1308 86400
subtract_borrowing 1306 86400
tables_to_12 1323 600
division_facts 1294 600
add_3_digit 1317 86400
subtract_3_digit 1316 86400
short_multiplication 1314 86400
short_division 2900 86400
long_multiplication 3000 86400
OK 0
OK 6
overall 1652 196 104
add_to_10 1325 0 33
subtract_to_10 1374 0 32
add_to_20 1513 0 20
subtract_to_20 1486 0 19
add_2_digit 1998 196 0
OK 3
add_to_10 1325 0 33
subtract_to_10 1374 0 32
subtract_to_20 1486 0 19
OK 7
overall 2061 131 68
add_to_10 1676 0 18
subtract_to_10 1707 0 16
add_to_20 1613 0 18
subtract_to_20 1622 0 16
subtract_2_digit 2168 83 0
tables_to_5 2395 48 0
OK 3
add_to_20 1613 0 18
subtract_to_20 1622 0 16
add_to_10 1676 0 18
OK 8
overall 2236 218 82
add_to_10 1832 0 22
subtract_to_10 1875 0 19
add_to_20 1860 0 21
subtract_to_20 1864 0 20
tables_to_5 2211 48 0
add_carrying 2412 88 0
subtract_borrowing 2618 82 0
OK 3
add_to_10 1832 0 22
add_to_20 1860 0 21
subtract_to_20 1864 0 20
OK 9
overall 2328 151 46
add_to_10 2020 0 13
subtract_to_10 2042 0 11
add_to_20 2031 0 12
subtract_to_20 2047 0 10
tables_to_5 2208 20 0
add_carrying 2171 22 0
subtract_borrowing 2210 25 0
tables_to_12 2708 84 0
OK 3
add_to_10 2020 0 13
add_to_20 2031 0 12
subtract_to_10 2042 0 11
OK 10
overall 2433 215 85
add_to_10 2074 0 21
subtract_to_10 2062 0 22
add_to_20 2077 0 21
subtract_to_20 2077 0 21
add_carrying 2055 7 0
subtract_borrowing 2175 35 0
tables_to_12 2296 35 0
division_facts 2793 130 0
add_3_digit 2731 8 0
OK 3
subtract_to_10 2062 0 22
add_to_10 2074 0 21
add_to_20 2077 0 21
OK 9
overall 2630 221 79
add_to_10 2269 0 21
subtract_to_10 2279 0 19
add_to_20 2284 0 19
subtract_to_20 2273 0 20
tables_to_12 2119 9 0
division_facts 2207 14 0
add_3_digit 2709 120 0
subtract_3_digit 3002 78 0
OK 3
add_to_10 2269 0 21
subtract_to_20 2273 0 20
subtract_to_10 2279 0 19
OK 10
overall 2718 234 66
add_to_10 2347 0 17
subtract_to_10 2357 0 15
add_to_20 2357 0 15
subtract_to_20 2331 0 19
tables_to_12 2023 2 0
division_facts 2162 6 0
add_3_digit 2381 64 0
subtract_3_digit 2576 101 0
short_multiplication 3067 61 0
OK 3
subtract_to_20 2331 0 19
add_to_10 2347 0 17
subtract_to_10 2357 0 15
OK 9
overall 2514 246 54
add_to_10 2433 0 13
subtract_to_10 2417 0 16
add_to_20 2461 0 10
subtract_to_20 2419 0 15
division_facts 2113 5 0
add_3_digit 2139 9 0
subtract_3_digit 2361 69 0
short_multiplication 2647 163 0
OK 3
subtract_to_10 2417 0 16
subtract_to_20 2419 0 15
add_to_10 2433 0 13
OK 8
overall 2378 300 0
add_carrying 2376 5 0
subtract_borrowing 2355 47 0
tables_to_12 2225 61 0
division_facts 2174 22 0
add_3_digit 2237 54 0
subtract_3_digit 2277 51 0
short_multiplication 2336 60 0
OK 0
OK 9
overall 2305 300 0
tables_to_5 2181 41 0
add_carrying 2182 47 0
subtract_borrowing 2152 35 0
tables_to_12 2167 37 0
division_facts 2222 33 0
add_3_digit 2256 34 0
subtract_3_digit 2194 36 0
short_multiplication 2210 37 0
OK 0
OK 9
overall 2267 300 0
tables_to_5 2125 38 0
add_carrying 2138 35 0
subtract_borrowing 2152 41 0
tables_to_12 2178 45 0
division_facts 2145 30 0
add_3_digit 2224 35 0
subtract_3_digit 2169 33 0
short_multiplication 2186 43 0
OK 0
OK 9
overall 2231 300 0
tables_to_5 2115 35 0
add_carrying 2141 50 0
subtract_borrowing 2178 45 0
tables_to_12 2115 33 0
division_facts 2158 38 0
add_3_digit 2172 32 0
subtract_3_digit 2144 32 0
short_multiplication 2137 35 0
OK 0
OK 10
overall 2202 300 0
subtract_2_digit 2135 23 0
tables_to_5 2092 34 0
add_carrying 2100 31 0
subtract_borrowing 2155 28 0
tables_to_12 2135 37 0
division_facts 2192 35 0
add_3_digit 2175 32 0
subtract_3_digit 2154 40 0
short_multiplication 2130 40 0
OK 0
OK 10
overall 2177 300 0
subtract_2_digit 2081 37 0
tables_to_5 2089 36 0
add_carrying 2091 28 0
subtract_borrowing 2119 37 0
tables_to_12 2117 44 0
division_facts 2124 35 0
add_3_digit 2124 31 0
subtract_3_digit 2143 23 0
short_multiplication 2104 29 0
OK 0
OK 10
overall 2152 300 0
subtract_2_digit 2105 40 0
tables_to_5 2118 33 0
add_carrying 2116 34 0
subtract_borrowing 2092 30 0
tables_to_12 2087 28 0
division_facts 2099 30 0
add_3_digit 2104 30 0
subtract_3_digit 2126 44 0
short_multiplication 2088 31 0
OK 0
OK 10
overall 2138 300 0
subtract_2_digit 2065 32 0
tables_to_5 2069 29 0
add_carrying 2110 30 0
subtract_borrowing 2121 43 0
tables_to_12 2109 30 0
division_facts 2106 47 0
add_3_digit 2114 36 0
subtract_3_digit 2102 35 0
short_multiplication 2142 18 0
OK 0
OK 10
overall 2124 300 0
subtract_2_digit 2066 34 0
tables_to_5 2072 33 0
add_carrying 2088 39 0
subtract_borrowing 2099 22 0
tables_to_12 2108 34 0
division_facts 2083 28 0
add_3_digit 2112 40 0
subtract_3_digit 2099 41 0
short_multiplication 2084 29 0
OK 0
OK 10
overall 2113 300 0
subtract_2_digit 2083 37 0
tables_to_5 2072 29 0
add_carrying 2107 46 0
subtract_borrowing 2081 35 0
tables_to_12 2076 29 0
division_facts 2099 31 0
add_3_digit 2081 34 0
subtract_3_digit 2097 26 0
short_multiplication 2092 33 0
OK 0
OK 10
overall 2104 300 0
subtract_2_digit 2059 34 0
tables_to_5 2114 31 0
add_carrying 2073 29 0
subtract_borrowing 2062 25 0
tables_to_12 2097 36 0
division_facts 2084 37 0
add_3_digit 2074 33 0
subtract_3_digit 2094 40 0
short_multiplication 2106 35 0
OK 0
OK 10
overall 2099 300 0
subtract_2_digit 2069 35 0
tables_to_5 2079 35 0
add_carrying 2084 43 0
subtract_borrowing 2089 31 0
tables_to_12 2076 32 0
division_facts 2057 28 0
add_3_digit 2086 36 0
subtract_3_digit 2066 33 0
short_multiplication 2094 27 0
OK 0
OK 10
overall 2096 300 0
subtract_2_digit 2064 28 0
tables_to_5 2066 35 0
add_carrying 2071 27 0
subtract_borrowing 2073 33 0
tables_to_12 2079 30 0
division_facts 2066 38 0
add_3_digit 2080 37 0
subtract_3_digit 2066 35 0
short_multiplication 2076 37 0
OK 0
OK 10
overall 2093 300 0
subtract_2_digit 2049 35 0
tables_to_5 2064 32 0
add_carrying 2069 37 0
subtract_borrowing 2079 34 0
tables_to_12 2074 30 0
division_facts 2073 39 0
add_3_digit 2065 30 0
subtract_3_digit 2061 36 0
short_multiplication 2061 27 0
OK 0
OK 10
overall 2086 300 0
subtract_2_digit 2048 40 0
tables_to_5 2074 29 0
add_carrying 2075 36 0
subtract_borrowing 2066 35 0
tables_to_12 2071 37 0
division_facts 2056 32 0
add_3_digit 2097 21 0
subtract_3_digit 2084 38 0
short_multiplication 2065 32 0
OK 0
OK 10
overall 2083 300 0
subtract_2_digit 2051 39 0
tables_to_5 2079 24 0
add_carrying 2076 38 0
subtract_borrowing 2083 41 0
tables_to_12 2090 39 0
division_facts 2056 26 0
add_3_digit 2065 29 0
subtract_3_digit 2056 32 0
short_multiplication 2058 32 0
OK 0
OK 10
overall 2077 300 0
subtract_2_digit 2056 41 0
tables_to_5 2046 29 0
add_carrying 2069 35 0
subtract_borrowing 2061 41 0
tables_to_12 2084 26 0
division_facts 2051 34 0
add_3_digit 2060 32 0
subtract_3_digit 2069 35 0
short_multiplication 2053 27 0
OK 0
OK 10
overall 2074 300 0
subtract_2_digit 2040 37 0
tables_to_5 2059 33 0
add_carrying 2071 32 0
subtract_borrowing 2068 43 0
tables_to_12 2052 29 0
division_facts 2047 29 0
add_3_digit 2052 30 0
subtract_3_digit 2071 29 0
short_multiplication 2062 38 0
OK 0
OK 10
overall 2077 300 0
subtract_2_digit 2085 28 0
tables_to_5 2057 44 0
add_carrying 2052 32 0
subtract_borrowing 2071 33 0
tables_to_12 2077 34 0
division_facts 2044 25 0
add_3_digit 2059 41 0
subtract_3_digit 2050 32 0
short_multiplication 2047 31 0
OK 0
OK 10
overall 2070 300 0
subtract_2_digit 2038 29 0
tables_to_5 2052 44 0
add_carrying 2045 32 0
subtract_borrowing 2049 30 0
tables_to_12 2061 29 0
division_facts 2054 43 0
add_3_digit 2067 28 0
subtract_3_digit 2065 40 0
short_multiplication 2050 25 0
OK 0
OK 10
overall 2068 300 0
subtract_2_digit 2039 31 0
tables_to_5 2035 28 0
add_carrying 2061 44 0
subtract_borrowing 2044 32 0
tables_to_12 2063 44 0
division_facts 2043 29 0
add_3_digit 2051 36 0
subtract_3_digit 2057 25 0
short_multiplication 2075 31 0
OK 0
OK 10
overall 2069 300 0
subtract_2_digit 2064 29 0
tables_to_5 2042 31 0
add_carrying 2083 43 0
subtract_borrowing 2046 38 0
tables_to_12 2054 39 0
division_facts 2053 16 0
add_3_digit 2046 36 0
subtract_3_digit 2056 36 0
short_multiplication 2057 32 0
OK 0
