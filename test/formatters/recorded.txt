unicode|G|AD|AD|AD
unicode|GG|AD|AD|AD
unicode|GGG|AD|AD|AD
unicode|GGGG|Anno Domini|Anno Domini|Anno Domini
unicode|GGGGG|A|A|A
unicode|y|2027|2024|2021
unicode|yy|27|24|21
unicode|yyy|2027|2024|2021
unicode|yyyy|2027|2024|2021
unicode|Y|2027|2025|2021
unicode|YY|27|25|21
unicode|YYY|2027|2025|2021
unicode|YYYY|2027|2025|2021
unicode|Q|1|4|3
unicode|QQ|01|04|03
unicode|QQQ|Q1|Q4|Q3
unicode|QQQQ|1st quarter|4th quarter|3rd quarter
unicode|QQQQQ|1|4|3
unicode|q|1|4|3
unicode|qq|01|04|03
unicode|qqq|Q1|Q4|Q3
unicode|qqqq|1st quarter|4th quarter|3rd quarter
unicode|qqqqq|1|4|3
unicode|M|1|12|8
unicode|MM|01|12|08
unicode|MMM|Jan|Dec|Aug
unicode|MMMM|January|December|August
unicode|MMMMM|J|D|A
unicode|L|1|12|8
unicode|LL|01|12|08
unicode|LLL|Jan|Dec|Aug
unicode|LLLL|January|December|August
unicode|LLLLL|J|D|A
unicode|w|1|1|33
unicode|ww|01|01|33
unicode|W|1|5|2
unicode|d|2|29|8
unicode|dd|02|29|08
unicode|D|2|364|220
unicode|DD|02|364|220
unicode|DDD|002|364|220
unicode|EEE|Sat|Sun|Sun
unicode|EEEE|Saturday|Sunday|Sunday
unicode|EEEEE|S|S|S
unicode|E|Sat|Sun|Sun
unicode|EE|Sat|Sun|Sun
unicode|e|7|1|1
unicode|ee|07|01|01
unicode|eee|Sat|Sun|Sun
unicode|eeee|Saturday|Sunday|Sunday
unicode|eeeee|S|S|S
unicode|c|7|1|1
unicode|ccc|Sat|Sun|Sun
unicode|cccc|Saturday|Sunday|Sunday
unicode|ccccc|S|S|S
unicode|a|AM|PM|PM
unicode|H|0|15|12
unicode|HH|00|15|12
unicode|k|24|15|12
unicode|kk|24|15|12
unicode|h|12|3|12
unicode|hh|12|03|12
unicode|K|0|3|0
unicode|KK|00|03|00
unicode|m|4|47|9
unicode|mm|04|47|09
unicode|s|5|38|0
unicode|ss|05|38|00
unicode|S|0|9|0
unicode|SS|01|98|00
unicode|SSS|012|987|000
unicode|SSSS|0120|9870|0000
unicode|SSSSS|01200|98700|00000
unicode|SSSSSS|012000|987000|000000
unicode|SSSSSSS|0120000|9870000|0000000
unicode|SSSSSSSS|01200000|98700000|00000000
unicode|SSSSSSSSS|012000000|987000000|000000000
unicode|z|EST|UTC|GMT+5:30
unicode|zz|EST|UTC|GMT+5:30
unicode|zzz|EST|UTC|GMT+5:30
unicode|zzzz|Eastern Standard Time|Coordinated Universal Time|India Standard Time
unicode|VV|America/New_York|UTC|Asia/Kolkata
unicode|Z|-0500|+0000|+0530
unicode|ZZ|-0500|+0000|+0530
unicode|ZZZ|-0500|+0000|+0530
unicode|X|-05|Z|+0530
unicode|XX|-0500|Z|+0530
unicode|XXX|-05:00|Z|+05:30
unicode|XXXX|-0500|Z|+0530
unicode|XXXXX|-05:00|Z|+05:30
unicode|x|-05|+00|+0530
unicode|xx|-0500|+0000|+0530
unicode|xxx|-05:00|+00:00|+05:30
unicode|xxxx|-0500|+0000|+0530
unicode|xxxxx|-05:00|+00:00|+05:30
unicode|O|GMT-5|GMT|GMT+5:30
unicode|OOOO|GMT-05:00|GMT|GMT+05:30
unicode|ZZZZ|GMT-05:00|GMT|GMT+05:30
unicode|ZZZZZ|-05:00|Z|+05:30
unicode|u|2027|2024|2021
unicode|uu|2027|2024|2021
unicode|uuu|2027|2024|2021
unicode|uuuu|2027|2024|2021
unicode|aa|AM|PM|PM
unicode|aaa|AM|PM|PM
unicode|aaaa|AM|PM|PM
unicode|aaaaa|a|p|p
java|G|AD|AD|AD
java|GG|AD|AD|AD
java|GGG|AD|AD|AD
java|GGGG|Anno Domini|Anno Domini|Anno Domini
java|GGGGG|A|A|A
java|y|2027|2024|2021
java|yy|27|24|21
java|yyy|2027|2024|2021
java|yyyy|2027|2024|2021
java|Y|2027|2025|2021
java|YY|27|25|21
java|YYY|2027|2025|2021
java|YYYY|2027|2025|2021
java|Q|1|4|3
java|QQ|01|04|03
java|QQQ|Q1|Q4|Q3
java|QQQQ|1st quarter|4th quarter|3rd quarter
java|QQQQQ|1|4|3
java|q|1|4|3
java|qq|01|04|03
java|qqq|Q1|Q4|Q3
java|qqqq|1st quarter|4th quarter|3rd quarter
java|qqqqq|1|4|3
java|M|1|12|8
java|MM|01|12|08
java|MMM|Jan|Dec|Aug
java|MMMM|January|December|August
java|MMMMM|J|D|A
java|L|1|12|8
java|LL|01|12|08
java|LLL|Jan|Dec|Aug
java|LLLL|January|December|August
java|LLLLL|J|D|A
java|w|1|1|33
java|ww|01|01|33
java|W|1|5|2
java|d|2|29|8
java|dd|02|29|08
java|D|2|364|220
java|DD|02|364|220
java|DDD|002|364|220
java|EEE|Sat|Sun|Sun
java|EEEE|Saturday|Sunday|Sunday
java|EEEEE|S|S|S
java|E|Sat|Sun|Sun
java|EE|Sat|Sun|Sun
java|e|7|1|1
java|ee|07|01|01
java|eee|Sat|Sun|Sun
java|eeee|Saturday|Sunday|Sunday
java|eeeee|S|S|S
java|c|7|1|1
java|ccc|Sat|Sun|Sun
java|cccc|Saturday|Sunday|Sunday
java|ccccc|S|S|S
java|a|AM|PM|PM
java|H|0|15|12
java|HH|00|15|12
java|k|24|15|12
java|kk|24|15|12
java|h|12|3|12
java|hh|12|03|12
java|K|0|3|0
java|KK|00|03|00
java|m|4|47|9
java|mm|04|47|09
java|s|5|38|0
java|ss|05|38|00
java|S|0|9|0
java|SS|01|98|00
java|SSS|012|987|000
java|SSSS|0120|9870|0000
java|SSSSS|01200|98700|00000
java|SSSSSS|012000|987000|000000
java|SSSSSSS|0120000|9870000|0000000
java|SSSSSSSS|01200000|98700000|00000000
java|SSSSSSSSS|012000000|987000000|000000000
java|z|EST|UTC|IST
java|zz|EST|UTC|IST
java|zzz|EST|UTC|IST
java|zzzz|Eastern Standard Time|Coordinated Universal Time|India Standard Time
java|VV|America/New_York|UTC|Asia/Kolkata
java|Z|-0500|+0000|+0530
java|ZZ|-0500|+0000|+0530
java|ZZZ|-0500|+0000|+0530
java|X|-05|Z|+0530
java|XX|-0500|Z|+0530
java|XXX|-05:00|Z|+05:30
java|XXXX|-0500|Z|+0530
java|XXXXX|-05:00|Z|+05:30
java|x|-05|+00|+0530
java|xx|-0500|+0000|+0530
java|xxx|-05:00|+00:00|+05:30
java|xxxx|-0500|+0000|+0530
java|xxxxx|-05:00|+00:00|+05:30
java|O|GMT-5|GMT|GMT+5:30
java|OOOO|GMT-05:00|GMT|GMT+05:30
java|ZZZZ|GMT-05:00|GMT|GMT+05:30
java|ZZZZZ|-05:00|Z|+05:30
java|u|2027|2024|2021
java|uu|27|24|21
java|uuu|2027|2024|2021
java|uuuu|2027|2024|2021
java|ppM| 1|12| 8
java|ppd| 2|29| 8
java|pppD|  2|364|220
java|ppH| 0|15|12
java|pph|12| 3|12
go|2006|2027|2024|2021
go|06|27|24|21
go|01|01|12|08
go|1|1|12|8
go|Jan|Jan|Dec|Aug
go|January|January|December|August
go|Mon|Sat|Sun|Sun
go|Monday|Saturday|Sunday|Sunday
go|02|02|29|08
go|2|2|29|8
go|_2| 2|29| 8
go|002|002|364|220
go|__2|  2|364|220
go|PM|AM|PM|PM
go|pm|am|pm|pm
go|15|00|15|12
go|03|12|03|12
go|3|12|3|12
go|04|04|47|09
go|4|4|47|9
go|05|05|38|00
go|5|5|38|0
go|MST|EST|UTC|IST
go|-0700|-0500|+0000|+0530
go|Z0700|-0500|Z|+0530
go|-07:00|-05:00|+00:00|+05:30
go|Z07:00|-05:00|Z|+05:30
go|-07|-05|+00|+05
go|Z07|-05|Z|+05
go|-070000|-050000|+000000|+053000
go|Z070000|-050000|Z|+053000
go|-07:00:00|-05:00:00|+00:00:00|+05:30:00
go|Z07:00:00|-05:00:00|Z|+05:30:00
go|.0|.0|.9|.0
go|.9||.9|
go|.00|.01|.98|.00
go|.99|.01|.98|
go|.000|.012|.987|.000
go|.999|.012|.987|
go|.0000|.0120|.9870|.0000
go|.9999|.012|.987|
go|.00000|.01200|.98700|.00000
go|.99999|.012|.987|
go|.000000|.012000|.987000|.000000
go|.999999|.012|.987|
go|.0000000|.0120000|.9870000|.0000000
go|.9999999|.012|.987|
go|.00000000|.01200000|.98700000|.00000000
go|.99999999|.012|.987|
go|.000000000|.012000000|.987000000|.000000000
go|.999999999|.012|.987|
go|,0|,0|,9|,0
go|,9||,9|
go|,00|,01|,98|,00
go|,99|,01|,98|
go|,000|,012|,987|,000
go|,999|,012|,987|
go|,0000|,0120|,9870|,0000
go|,9999|,012|,987|
go|,00000|,01200|,98700|,00000
go|,99999|,012|,987|
go|,000000|,012000|,987000|,000000
go|,999999|,012|,987|
go|,0000000|,0120000|,9870000|,0000000
go|,9999999|,012|,987|
go|,00000000|,01200000|,98700000|,00000000
go|,99999999|,012|,987|
go|,000000000|,012000000|,987000000|,000000000
go|,999999999|,012|,987|
