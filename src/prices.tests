expect parse_amount(each("1200.5", "1,200.50", "1.200,50", "1200,50")) == 1200.50
expect parse_amount(each("1200", "1,200", "1.200")) == 1200.00
expect parse_amount(each("1.2.3", "1.2345", "99999999999999999999")) is none
