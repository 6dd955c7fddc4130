import ./rules/fixtures { monday }

expect flow(4_444_200) == "1,234.5 m³/s"
expect [0, 1, 5, 994, 999, 1000].map(n => percent(n, 1000)).join(" ") == "0% <1% 1% 99% >99% 100%"
expect letter(0) == "A" and letter(25) == "Z"
expect day(monday, 6) == "Sun 7 Mar"
expect span(monday, 31, 33) == "Tue 07:00–09:00"
expect span(monday, 23, 24) == "Mon 23:00–24:00"
expect span(monday, 23, 25) == "Mon 23:00 – Tue 01:00"
expect span(monday, 0, 168) == "Mon 00:00 – Sun 24:00"
expect span(monday, -2, 1) == "28 Feb 22:00 – Mon 01:00"
expect shortened("Écluse", 6) == "Écluse" and shortened("Écluse", 5) == "Éclu…"
