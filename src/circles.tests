import ./form { Form }
import ./helpers { asked, filled }

test "Y / N and Yes / No are lists after a colon or a question mark, in either case" {
  (label, spoken) = each(("Aware?", "Aware?"), ("Aware:", "Aware"), ("知？", "知？"))
  names = each("Y/N", "y/n", "Yes/No", "YES/NO")
  (gap, printed) = (each(" ", "  ", "\t", " ".repeat(12)), names.replace("/", " / "))
  expect asked("{label}{gap}{printed}") == "{spoken}=({names})"
  expect asked("{label}{gap}{printed} / N/A") == "{spoken}=({names}/N/A)"
}

test "other words aren't a list" {
  text = each(
    "Aware Y / N",
    "Aware? Y / No",
    "Aware? Yes / Not yet",
    "Aware? Yes / No / Maybe",
    "? Y / N",
  )
  expect Form(text).questions().is_empty()
}

test "a list needs an empty column on either side" {
  text = each("Aware?Y / N", "Aware? Y / N.", "|Aware? Y / N|", "Aware? Y / N \u{301}")
  expect Form(text).questions().is_empty()
  expect asked("| Aware? Y / N |") == "Aware?=(Y/N)"
}

test "a list that has been circled isn't asked" {
  text = each("Aware? (Y)/ N", "Aware?(Y)/ N", "Aware? Y /(N)", "Aware? Yes / No /(N/A)")
  expect Form(text).questions().is_empty()
}

test "a list's label is read whole, and what follows the list is read by itself" {
  expect asked("Have you ever worked for us\nbefore? Y / N")
    == "Have you ever worked for us before?=(Y/N)"
  expect asked("Have you ever worked for this firm?  Y / N")
    == "Have you ever worked for this firm?=(Y/N)"
  expect asked("Car? Y / N Van? Y / N (or lorry)") == "Car?=(Y/N); Van?=(Y/N); [(or lorry)]"
  expect asked("Car?  Y / N   Make: ____") == "Car?=(Y/N); Make=4"
  expect asked("Car?          Y / N Make:\n\n\n\n") == "Car?=(Y/N); Make=54"
  expect asked("Car? Y / N Make:\n\n\n\n") == "Car?=(Y/N); Make=63"
  expect asked("Name:          Car? Y / N") == "Name=7; Car?=(Y/N)"
}

test "a list is no heading or caption, and has a section as checkboxes do" {
  expect asked("CAR: Y / N\nMake: ___") == "CAR=(Y/N); Make=3"
  expect asked("Name: ____________\nCar?   Y / N") == "Name=12; Car?=(Y/N)"
  expect asked("About you\n\nCar? Y / N") == "<About you>; Car?=(Y/N)"
}

test "a label over an indented list is open" {
  expect asked("Name:\n  Car? Y / N") == "Name=74; Car?=(Y/N)"
}

test "each name that's picked gets parentheses, and nothing else changes" {
  expect filled("Aware?  Y / N\n", ["y"]) == "Aware? (Y)/ N\n"
  expect filled("Aware? Y / N\r\n", ["2"]) == "Aware? Y /(N)\r\n"
  expect filled("Aware?\tY / N\tWhy:", ["Y, N", ""]) == "Aware? (Y)/(N)  Why:"
  expect filled("Aware?\tY / N\tWhy:", ["y", ""]) == "Aware? (Y)/ N\tWhy:"
  expect filled("Aware?\tY / N\t", [each("", "none")]) == "Aware?\tY / N\t"
}
