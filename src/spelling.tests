expect search_key(" BP-44 10/a. ") == "bp4410a"
expect search_key("Škoda\u{a0}–Fabia") == "skodafabia"
expect search_key("ＢＰ－４４") == "bp44"
expect search_key("-/ .") == ""
