OK 30
pupil-0 1871
pupil-1 1870
pupil-10 1870
pupil-11 1870
pupil-12 1871
pupil-13 1871
pupil-14 1870
pupil-15 1870
pupil-16 1871
pupil-17 1871
pupil-18 1872
pupil-19 1871
pupil-2 1871
pupil-20 1870
pupil-21 1871
pupil-22 1872
pupil-23 1870
pupil-24 1870
pupil-25 1871
pupil-26 1871
pupil-27 1872
pupil-28 1871
pupil-29 1871
pupil-3 1871
pupil-4 1872
pupil-5 1871
pupil-6 1871
pupil-7 1872
pupil-8 1870
pupil-9 1871
OK 16
add_to_10 1014 300
subtract_to_10 2485 300
add_to_20 2483 600
subtract_to_20 2486 600
add_2_digit 2486 86400
subtract_2_digit 2484 86400
tables_to_5 2484 300
add_carrying 2486 86400
subtract_borrowing 2483 86400
tables_to_12 2483 600
division_facts 2500 600
add_3_digit 2600 86400
subtract_3_digit 2700 86400
short_multiplication 2800 86400
short_division 2900 86400
long_multiplication 3000 86400
OK 0
OK 10
overall 1871 25 15
add_to_10 1942 25 0
subtract_to_10 1894 0 1
add_to_20 1918 0 1
subtract_to_20 1901 0 2
add_2_digit 1887 0 2
subtract_2_digit 1893 0 3
tables_to_5 1902 0 2
add_carrying 1884 0 2
tables_to_12 1875 0 2
OK 3
tables_to_12 1875 0 2
add_carrying 1884 0 2
add_2_digit 1887 0 2
OK 9
overall 1870 25 15
add_to_10 1921 25 0
subtract_to_10 1886 0 1
add_to_20 1904 0 5
subtract_to_20 1871 0 1
add_2_digit 1891 0 3
subtract_2_digit 1891 0 3
add_carrying 1883 0 1
tables_to_12 1878 0 1
OK 3
subtract_to_20 1871 0 1
tables_to_12 1878 0 1
add_carrying 1883 0 1
OK 10
overall 1871 25 15
add_to_10 1928 25 0
subtract_to_10 1879 0 1
add_to_20 1917 0 4
subtract_to_20 1881 0 2
add_2_digit 1898 0 1
subtract_2_digit 1897 0 3
tables_to_5 1899 0 1
add_carrying 1870 0 2
subtract_borrowing 1900 0 1
OK 3
add_carrying 1870 0 2
subtract_to_10 1879 0 1
subtract_to_20 1881 0 2
OK 10
overall 1871 24 16
add_to_10 1956 24 0
add_to_20 1873 0 1
subtract_to_20 1906 0 1
add_2_digit 1934 0 2
subtract_2_digit 1892 0 1
tables_to_5 1925 0 1
add_carrying 1891 0 5
subtract_borrowing 1893 0 2
tables_to_12 1879 0 3
OK 3
add_to_20 1873 0 1
tables_to_12 1879 0 3
add_carrying 1891 0 5
OK 8
overall 1872 25 15
add_to_10 1923 25 0
subtract_to_10 1891 0 2
add_to_20 1889 0 2
subtract_to_20 1912 0 4
add_2_digit 1895 0 4
subtract_2_digit 1897 0 2
tables_to_5 1901 0 1
OK 3
subtract_to_10 1891 0 2
add_to_20 1889 0 2
add_2_digit 1895 0 4
OK 10
overall 1871 24 16
add_to_10 1961 24 0
subtract_to_10 1880 0 1
add_to_20 1927 0 2
subtract_to_20 1908 0 1
add_2_digit 1917 0 5
subtract_2_digit 1885 0 1
tables_to_5 1887 0 2
add_carrying 1897 0 2
subtract_borrowing 1875 0 2
OK 3
subtract_borrowing 1875 0 2
subtract_to_10 1880 0 1
subtract_2_digit 1885 0 1
OK 10
overall 1871 24 16
add_to_10 1940 24 0
subtract_to_10 1924 0 1
add_to_20 1876 0 2
subtract_to_20 1905 0 2
add_2_digit 1886 0 4
subtract_2_digit 1952 0 1
add_carrying 1886 0 4
subtract_borrowing 1874 0 1
tables_to_12 1884 0 1
OK 3
subtract_borrowing 1874 0 1
add_to_20 1876 0 2
add_2_digit 1886 0 4
OK 8
overall 1872 23 17
add_to_10 1958 23 0
subtract_to_10 1916 0 3
add_to_20 1917 0 5
add_2_digit 1881 0 1
subtract_2_digit 1897 0 3
tables_to_5 1915 0 4
subtract_borrowing 1892 0 1
OK 3
add_2_digit 1881 0 1
subtract_borrowing 1892 0 1
subtract_2_digit 1897 0 3
OK 9
overall 1870 22 18
add_to_10 1965 22 0
subtract_to_10 1915 0 5
add_to_20 1882 0 1
add_2_digit 1934 0 3
tables_to_5 1888 0 1
add_carrying 1892 0 3
subtract_borrowing 1897 0 3
tables_to_12 1876 0 2
OK 3
tables_to_12 1876 0 2
add_to_20 1882 0 1
tables_to_5 1888 0 1
OK 10
overall 1871 24 16
add_to_10 1938 24 0
subtract_to_10 1900 0 2
add_to_20 1910 0 3
subtract_to_20 1894 0 2
add_2_digit 1893 0 1
subtract_2_digit 1886 0 2
tables_to_5 1912 0 1
add_carrying 1877 0 1
subtract_borrowing 1876 0 4
OK 3
add_carrying 1877 0 1
subtract_borrowing 1876 0 4
subtract_2_digit 1886 0 2
OK 9
overall 1870 25 15
add_to_10 1936 25 0
subtract_to_10 1906 0 2
add_to_20 1882 0 1
subtract_to_20 1897 0 4
add_2_digit 1883 0 2
tables_to_5 1897 0 2
add_carrying 1883 0 3
subtract_borrowing 1877 0 1
OK 3
subtract_borrowing 1877 0 1
add_2_digit 1883 0 2
add_carrying 1883 0 3
OK 8
overall 1870 25 15
add_to_10 1940 25 0
subtract_to_10 1902 0 4
add_to_20 1900 0 2
subtract_to_20 1872 0 3
subtract_2_digit 1879 0 1
tables_to_5 1898 0 2
subtract_borrowing 1880 0 3
OK 3
subtract_to_20 1872 0 3
subtract_2_digit 1879 0 1
subtract_borrowing 1880 0 3
OK 10
overall 1871 25 15
add_to_10 1929 25 0
subtract_to_10 1908 0 2
subtract_to_20 1935 0 1
add_2_digit 1883 0 2
subtract_2_digit 1883 0 3
tables_to_5 1903 0 1
add_carrying 1892 0 1
subtract_borrowing 1891 0 2
tables_to_12 1875 0 3
OK 3
tables_to_12 1875 0 3
add_2_digit 1883 0 2
subtract_2_digit 1883 0 3
OK 8
overall 1871 24 16
add_to_10 1922 24 0
subtract_to_10 1922 0 1
add_to_20 1877 0 3
subtract_to_20 1921 0 5
add_2_digit 1894 0 3
tables_to_5 1892 0 3
add_carrying 1872 0 1
OK 3
add_carrying 1872 0 1
add_to_20 1877 0 3
add_2_digit 1894 0 3
OK 9
overall 1870 25 15
add_to_10 1922 25 0
subtract_to_10 1924 0 1
add_to_20 1875 0 1
subtract_to_20 1897 0 2
add_2_digit 1884 0 3
subtract_2_digit 1891 0 2
add_carrying 1885 0 4
subtract_borrowing 1880 0 2
OK 3
add_to_20 1875 0 1
subtract_borrowing 1880 0 2
add_2_digit 1884 0 3
OK 9
overall 1870 25 15
add_to_10 1928 25 0
subtract_to_10 1927 0 2
add_to_20 1897 0 2
subtract_2_digit 1891 0 3
tables_to_5 1892 0 2
add_carrying 1880 0 4
subtract_borrowing 1873 0 1
tables_to_12 1879 0 1
OK 3
subtract_borrowing 1873 0 1
add_carrying 1880 0 4
tables_to_12 1879 0 1
OK 10
overall 1871 24 16
add_to_10 1923 24 0
subtract_to_10 1886 0 1
add_to_20 1878 0 1
subtract_to_20 1889 0 3
add_2_digit 1930 0 3
subtract_2_digit 1906 0 2
tables_to_5 1884 0 3
add_carrying 1937 0 2
subtract_borrowing 1881 0 1
OK 3
add_to_20 1878 0 1
subtract_borrowing 1881 0 1
tables_to_5 1884 0 3
OK 9
overall 1871 24 16
add_to_10 1931 24 0
subtract_to_10 1889 0 4
add_to_20 1920 0 1
add_2_digit 1899 0 1
subtract_2_digit 1920 0 4
tables_to_5 1871 0 3
add_carrying 1883 0 2
tables_to_12 1874 0 1
OK 3
tables_to_5 1871 0 3
tables_to_12 1874 0 1
add_carrying 1883 0 2
OK 10
overall 1872 24 16
add_to_10 1942 24 0
subtract_to_10 1876 0 2
add_to_20 1950 0 2
subtract_to_20 1901 0 4
subtract_2_digit 1898 0 2
tables_to_5 1919 0 3
add_carrying 1898 0 1
subtract_borrowing 1887 0 1
tables_to_12 1875 0 1
OK 3
subtract_to_10 1876 0 2
tables_to_12 1875 0 1
subtract_borrowing 1887 0 1
OK 11
overall 1871 25 15
add_to_10 1918 25 0
subtract_to_10 1934 0 2
add_to_20 1886 0 1
subtract_to_20 1910 0 2
add_2_digit 1894 0 1
subtract_2_digit 1889 0 4
tables_to_5 1880 0 1
add_carrying 1898 0 1
subtract_borrowing 1870 0 2
tables_to_12 1877 0 1
OK 3
subtract_borrowing 1870 0 2
tables_to_12 1877 0 1
tables_to_5 1880 0 1
OK 8
overall 1870 24 16
add_to_10 1917 24 0
subtract_to_10 1927 0 2
add_to_20 1889 0 2
subtract_to_20 1940 0 3
add_2_digit 1907 0 3
tables_to_5 1881 0 5
tables_to_12 1871 0 1
OK 3
tables_to_12 1871 0 1
tables_to_5 1881 0 5
add_to_20 1889 0 2
OK 10
overall 1871 23 17
add_to_10 1913 23 0
subtract_to_10 1922 0 4
subtract_to_20 1871 0 3
add_2_digit 1943 0 3
subtract_2_digit 1883 0 1
tables_to_5 1902 0 2
add_carrying 1898 0 1
subtract_borrowing 1889 0 2
tables_to_12 1872 0 1
OK 3
subtract_to_20 1871 0 3
tables_to_12 1872 0 1
subtract_2_digit 1883 0 1
OK 9
overall 1872 23 17
add_to_10 1968 23 0
add_to_20 1886 0 2
subtract_to_20 1926 0 4
subtract_2_digit 1901 0 5
tables_to_5 1904 0 2
add_carrying 1871 0 2
subtract_borrowing 1880 0 1
tables_to_12 1875 0 1
OK 3
add_carrying 1871 0 2
tables_to_12 1875 0 1
subtract_borrowing 1880 0 1
OK 11
overall 1870 23 17
add_to_10 1941 23 0
subtract_to_10 1936 0 2
add_to_20 1889 0 1
subtract_to_20 1927 0 1
add_2_digit 1894 0 2
subtract_2_digit 1906 0 4
tables_to_5 1875 0 1
add_carrying 1898 0 1
subtract_borrowing 1880 0 2
tables_to_12 1874 0 3
OK 3
tables_to_5 1875 0 1
tables_to_12 1874 0 3
subtract_borrowing 1880 0 2
OK 11
overall 1870 24 16
add_to_10 1921 24 0
subtract_to_10 1934 0 5
add_to_20 1907 0 2
subtract_to_20 1928 0 2
add_2_digit 1902 0 1
subtract_2_digit 1873 0 1
tables_to_5 1883 0 2
add_carrying 1895 0 1
subtract_borrowing 1880 0 1
tables_to_12 1876 0 1
OK 3
subtract_2_digit 1873 0 1
tables_to_12 1876 0 1
subtract_borrowing 1880 0 1
OK 11
overall 1871 19 21
add_to_10 2006 19 0
subtract_to_10 1975 0 2
add_to_20 1949 0 2
subtract_to_20 1879 0 2
add_2_digit 1879 0 4
subtract_2_digit 1911 0 1
tables_to_5 1910 0 5
add_carrying 1939 0 2
subtract_borrowing 1961 0 2
tables_to_12 1886 0 1
OK 3
subtract_to_20 1879 0 2
add_2_digit 1879 0 4
tables_to_12 1886 0 1
OK 9
overall 1871 22 18
add_to_10 1949 22 0
subtract_to_10 1881 0 2
add_to_20 1913 0 7
subtract_to_20 1905 0 1
add_2_digit 1939 0 1
subtract_2_digit 1871 0 2
add_carrying 1886 0 4
subtract_borrowing 1882 0 1
OK 3
subtract_2_digit 1871 0 2
subtract_to_10 1881 0 2
subtract_borrowing 1882 0 1
OK 11
overall 1872 18 22
add_to_10 1978 18 0
subtract_to_10 1888 0 2
add_to_20 1911 0 3
subtract_to_20 1899 0 3
add_2_digit 1960 0 3
subtract_2_digit 1924 0 2
tables_to_5 1938 0 1
add_carrying 1951 0 2
subtract_borrowing 1935 0 3
tables_to_12 1907 0 3
OK 3
subtract_to_10 1888 0 2
subtract_to_20 1899 0 3
tables_to_12 1907 0 3
OK 10
overall 1871 23 17
add_to_10 1946 23 0
subtract_to_10 1957 0 2
add_to_20 1917 0 3
subtract_to_20 1887 0 3
add_2_digit 1900 0 2
subtract_2_digit 1875 0 2
tables_to_5 1878 0 2
subtract_borrowing 1908 0 2
tables_to_12 1882 0 1
OK 3
subtract_2_digit 1875 0 2
tables_to_5 1878 0 2
tables_to_12 1882 0 1
OK 9
overall 1871 21 19
add_to_10 1974 21 0
subtract_to_10 1911 0 5
subtract_to_20 1958 0 2
add_2_digit 1881 0 1
subtract_2_digit 1937 0 2
tables_to_5 1896 0 4
add_carrying 1908 0 2
subtract_borrowing 1883 0 3
OK 3
add_2_digit 1881 0 1
subtract_borrowing 1883 0 3
tables_to_5 1896 0 4
