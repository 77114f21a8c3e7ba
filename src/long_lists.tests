// Long lists with no key, whose values are all so common that none of them leads to a record.
import random
import ./comparison { Comparison }
import ./document { load }
import ./report { report }

// Each digit is a value, in the attributes a, b, c and so on.
fn answers(records: [Text]) -> Text {
  var xml = "<r>"
  for record in records {
    xml.add("<p")
    for at, digit in record.bytes { xml.add(" {Char(u8('a' + at))}='{Char(digit)}'") }
    xml.add("/>")
  }

  xml + "</r>"
}

fn report_lines(olds: [Text], news: [Text]) -> List<Text> {
  report(Comparison(load(answers(olds)), load(answers(news)))).lines().map(line => "{line}")
}

test "a survey's answers are found after each is edited and the list is reversed" {
  var rng = random.new(1)
  olds = List.filled_by(1000, _ => List.filled_by(20, _ => "{rng.below(5)}").join(""))
  news = olds.reversed().map(record => "{(record[0] - '0' + 1) % 5}{record[1..]}")
  expect report_lines(olds, news).last() == "0 removed, 0 added, 1000 edited, 999 moved"
}

const old_answers = """
  022012122020 112002122112 002021202002 010112212112 210100010121 211212122120 120122202122
  202202211001 210101001110 022012212120 010002200112 102011101112 122220221122 201112121012
  101222002211 121221210202 011211221010 112111002220 120210102122 002112010012 202110002012
  011202120112 001221220021 222121002100 002201200120 021020221020 101210100020 001001221010
  122210110000 000102022110 101121211101 100202210200 112221202101 212112110002 122010100112
  101202221202 122022010010 202021001000 002202021200 002012211121 121012012012 222221021000
  121221220010 022102212212 221010111002 101101212201 022200100100 222010010102 000110112221
  001111100222 110210102101 210221211122 221012222021 210212222022 220012100201 222212120111
  020020222211 011100012102 211112011001 202022002021 221202201022 020011101111 221212221210
  202200201022 100200221021 200102001202 012011112200 202021000120 110010020111 202102110112
  110102111121 210001101200 000212020002 011000111102 200101100001 100120102021 111102101211
  002102200020 002010022101 111201122101 010212122102 212101110121 110222221100 020102220102
  202011221100 010121010200 200202000100 221221201020 002000100110 220212211221 012110020112
  201101022211 202200101011 010102020221 221102111120 100002012202 100201110112 021001111000
  121121011112 201110111120 200022020000 011120100011 102201110211 211001022020 021212010000
  201002020111 111112021020 110122101222 010121012010 212101102111 010011212100 111010020220
  220201201111 112200010002 021212001002 010200020201 011001000010 112000101001 210211021221
  211221102110 212201011000 201200200012 212210122110 220112212121 222121111002 202122011110
  112022212001 122100110012 002101212210 112111122021 010010200001 110002212121 201122021010
  010110102212 221110222001 210011120212 120102100220 220200012111 122002112022 122112222010
  211201000102 101001101220 120001102001 200212002212 212021110021 111210021120 210120112201
  110212020222 122121122101 222111120012 021201201210 211012210202 120022000220 122111011210
  100011101120 122020011210 211201121222 012000220222 110222210000 201121002122
  """

const new_first_values = """
  2100001101121020212021220222102002011010210212222011001
  1001122001210010011000222220110212210011012002022220220
  """

test "a survey's answers are found after each is edited and the first are deleted" {
  olds = old_answers.words().map(word => "{word}")
  firsts = new_first_values.replace("\n", "")
  lines = report_lines(olds, List.filled_by(110, n => "{firsts[n..n + 1]}{olds[50 + n][1..]}"))
  expect lines.size == 161 and lines[160] == "50 removed, 0 added, 110 edited, 0 moved"
  for n in 0..50 { expect lines[n].starts_with("removed  /r/p[{n + 1}]: ") }
  for n in 50..160 {
    expect lines[n]
      == "edited   /r/p[{n + 1}]/@a: \"{olds[n][..1]}\" -> \"{firsts[n - 50..n - 49]}\""
  }
}
