expect parse("grace\nAda Lovelace") == ["grace", "Ada Lovelace"]

// This is how a spreadsheet on Windows may save it.
expect parse("\u{feff}grace\r\n\r\n  ada \r\n") == ["grace", "ada"]

expect parse("ada\n\ngrace\nADA\n") fails :repeated(4, 1)
expect parse("ada\ngrace\t12\n") fails :not_a_name(2)
expect parse("") fails :empty
expect parse(" \n\n") fails :empty
