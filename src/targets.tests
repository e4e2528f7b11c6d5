fn read_rows(rows: Str) -> Targets { Targets.read("language,vowel,f1,f2\n{rows}") }

test "a vowel is found by its language and its symbol" {
  targets = read_rows("en,i,300,2300\nen,ɪ,430,2000\nes, i ,290.5,2250\n")
  expect targets.find("en", "ɪ") == 1
  expect targets.find("es", "i") == 2
  expect targets.find(each("es", "fr"), "ɪ") is none
  expect targets.all[2].f1 == 290.5
}

test "targets that can't be used are refused" {
  expect Targets.read("") fails TargetError.empty
  expect read_rows(each("", "\n \n,,,\n")) fails TargetError.empty
  expect Targets.read("language,vowel,f1") fails input_columns.HeaderError.missing("f2")
  expect Targets.read("language,vowel,f1,f2,F1") fails input_columns.HeaderError.repeated("f1")
  expect read_rows(each("\nen,i,300", "\nen,i,300,2,300")) fails TargetError.miscounted(3)
  expect read_rows(each("en,i,NA,2300", "en,i,300,")) fails TargetError.not_a_number(2)
  expect read_rows(each("en,,300,2300", ",i,300,2300")) fails TargetError.unlabeled
  expect read_rows("en,i,300,2300\nen,i,310,2300") fails TargetError.repeated("en /i/")
  expect read_rows(each("en,i,3.0,13.9", "en,i,900,800")) fails TargetError.implausible("en /i/")
}

test "the header may have capitals, and other columns that share a name" {
  text =
    each("Language,Vowel,F1,F2\nen,i,300,2300", "language,vowel,f1,sd,f2,sd\nen,i,300,9,2300,9")
  expect Targets.read(text).all == [Target { language: "en", vowel: "i", f1: 300.0, f2: 2300.0 }]
}
