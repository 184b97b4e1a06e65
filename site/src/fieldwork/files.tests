// Sample files of fieldwork, and ways to edit them.

pub const small_file = """
  year,month,item,group,weight,product,features,size,unit,price,note
  2026,11,Rice,Grains,3,Perla,,1000,grams,30.00,
  2026,11,Beans,Grains,2,El Comal,,900,grams,40.00,
  2026,11,Oats,Grains,1,Avena Sol,,400,grams,20.00,
  2026,11,Limes,Fruit,2,Limón,With seeds,1000,grams,25.00,
  2026,12,Rice,,,Perla,,900,grams,30.00,"Same bag, less rice"
  2026,12,Beans,,,El Comal,,900,grams,42.40,
  2026,12,Oats,,,Avena Sol,,400,grams,20.40,
  2026,12,Limes,,,Limón,Seedless,1000,grams,28.00,

  """

pub const january_rows = """
  2027,1,Rice,,,Perla,,900,grams,31.50,
  2027,1,Beans,,,El Comal,,900,grams,42.40,
  2027,1,Oats,,,Avena Sol,,400,grams,20.40,
  2027,1,Limes,,,Limón,Seedless,1000,grams,84.00,

  """

pub const limes_file = """
  year,month,item,group,weight,product,size,unit,price
  2026,11,Rice,Grains,2,Perla,1000,grams,30.00
  2026,11,Beans,Grains,1,El Comal,900,grams,40.00
  2026,11,Limes,Fruit,1,Limón,1000,grams,25.00
  2026,12,Rice,,,Perla,1000,grams,31.50
  2026,12,Beans,,,El Comal,900,grams,42.40
  2026,12,Limes,,,Limón,1000,grams,
  2027,1,Rice,,,Perla,1000,grams,31.50
  2027,1,Beans,,,El Comal,900,grams,42.40
  2027,1,Limes,,,Limón,1000,grams,
  2027,2,Rice,,,Perla,1000,grams,31.50
  2027,2,Beans,,,El Comal,900,grams,42.40
  2027,2,Limes,,,Limón,1000,grams,30.00

  """

// The limes file with a note column, which has `note` on line 5.
pub fn noted_limes(note: Str) -> Text {
  file = limes_file.replace("\n", ",\n").replace("price,", "price,note")
  edited(file, 5, "31.50,", "31.50,\"{note}\"")
}

pub const gap_file = """
  year,month,item,group,weight,product,size,unit,price
  2026,1,A,Fruit,1,Old,1,pieces,100
  2026,1,B,Fruit,1,Same,1,pieces,100
  2026,2,A,,,Old,1,pieces,
  2026,2,B,,,Same,1,pieces,110
  2026,3,A,,,Old,1,pieces,
  2026,3,B,,,Same,1,pieces,121
  2026,4,A,,,Old,1,pieces,
  2026,4,B,,,Same,1,pieces,133.10
  2026,5,A,,,New,1,pieces,200
  2026,5,B,,,Same,1,pieces,146.41

  """

// A file with `to` in place of `from` on one line. The header is line 1.
pub fn edited(file: Str, line: Size, from: Str, to: Str) -> Text {
  var lines = file.lines().map(it => Text(it))
  if not lines[line - 1].contains(from) { panic("that line has nothing to replace") }
  lines[line - 1] = lines[line - 1].replace(from, to)
  lines.join("\n") + "\n"
}

pub fn without_line(file: Str, line: Size) -> Text {
  var lines = file.lines().map(it => Text(it))
  lines.remove(line - 1)
  lines.join("\n") + "\n"
}

// For the letters that these files have, Windows-1252 is the same as Unicode's numbers.
pub fn as_windows_1252(file: Str) -> List<u8> { file.chars.map(letter => u8(Int(letter))) }

pub const header = "year,month,item,group,weight,product,size,unit,price\n"

// Each item is its name, group and weight, and then its prices from January 2026 on, with a bar
// between them. From a price such as "New 150" on, it has that product.
pub fn priced_file(items: List<(Text, Text)>) -> Text {
  var file = Text(header)
  for (item, prices) in items {
    var product = "First"
    for at, entry in prices.split('|').list() {
      (start, rest) = entry.cut(' ')
      if rest is not none { product = start }
      file.add("{2026 + at / 12},{at % 12 + 1},{item},{product},1,pieces,{rest else start}\n")
    }
  }

  file
}

// Items of 1,000 grams at $100 in January 2025, in ten groups. Each month the first `shrinking` of
// them lose 10 grams at the same price, and the rest rise by $1.
pub fn large_file(items: Size = 300, months: Size = 24, shrinking: Size = 30) -> Text {
  var file = Text(header)
  for at in 0..=months {
    for item in 0..items {
      (size, price) = if item < shrinking { (1000 - 10 * at, 100) } else { (1000, 100 + at) }
      file.add("{2025 + at / 12},{at % 12 + 1},Item {item + 1},Group {item % 10 + 1},1,")
      file.add("Product {item + 1},{size},grams,{price}\n")
    }
  }

  file
}
