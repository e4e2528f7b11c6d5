// The targets and samples that the tests in this folder share.

// The first two sets of targets differ in how far the English /i/ is from the Spanish.
pub const near_i_targets = "language,vowel,f1,f2\nen,i,300,2300\nes,i,280,2200\nes,a,700,1400\n"
pub const far_i_targets = "language,vowel,f1,f2\nen,i,300,2700\nes,i,380,2400\nes,a,800,1500\n"

pub const i_and_u_targets =
  "language,vowel,f1,f2\nen,i,310,2600\nen,u,350,1400\nes,i,350,2520\nes,u,370,880\n"

pub const header = "speaker,age_months,language,vowel,f1,f2\n"
pub const labeled_header = "speaker,session,age_months,language,vowel,f1,f2\n"
pub const scale_header = "speaker,age_months,language,vowel,f1,f2,scale\n"
pub const full_header = "speaker,session,age_months,language,vowel,f1,f2,scale\n"

// Each English /i/ here is named for how it compares with `spanish_i`. Their overlaps are 0.016,
// 0.400 and 0.984.
pub const apart: List<Text> = ["364,3445", "416,3458", "390,3627"]
pub const unclear: List<Text> = ["416,3224", "468,3237", "442,3406"]
pub const overlapping: List<Text> = ["462,3081", "514,3094", "488,3263"]
const spanish_i: List<Text> = ["468,3055", "520,3068", "494,3237"]

// These suit either language. `lower_i` is well apart from `usual_i`.
pub const usual_i: List<Text> = ["400,3300", "420,3380", "390,3400", "410,3250"]
pub const lower_i: List<Text> = ["550,2800", "570,2880", "540,2900", "560,2750"]
pub const usual_u: List<Text> = ["450,1300", "470,1380", "440,1400", "460,1250"]

// Returns a row for each pair of frequencies.
pub fn said(labels: Str, hertz: [Text]) -> Text { hertz.map(pair => "{labels},{pair}\n").join("") }

// Returns the rows of a session that has /i/ in both languages.
pub fn session(labels: Str, english: [Text], spanish: [Text] = spanish_i) -> Text {
  said("{labels},en,i", english) + said("{labels},es,i", spanish)
}

// Ends each row with the next of the cells, going round them.
pub fn scaled(rows: Str, cells: [Str]) -> Text {
  var text = ""
  for i, row in rows.lines() { text.add("{row},{cells[i % cells.size]}\n") }
  text
}

// A whole file, of one child who says /u/ the same way in both languages.
pub const same_u =
  labeled_header + said("ana,v1,40,en,u", usual_u) + said("ana,v1,40,es,u", usual_u)

// Three of these are kept, and three are rejected for different reasons.
pub const mixed_rows = """
  ana,30,en,i,450,3450
  ana,30,es,a,1050,2100
  ana,30,es,a,NA,2100
  ben,50,es,a,900,1800
  ana,30,es,i,440,3150
  ana,30,es,i,90,3300
  """

// Each of these has three samples of each vowel, and a scale of 1.
pub const opposite_children = """
  ana,30,en,i,345,2000
  ana,30,es,i,246.4,2500
  ben,30,en,i,276,2500
  ben,30,es,i,308,2000

  """.repeat(3)

// Labeled sessions of four children, all from 36 to 47 months.
pub const within_one_band: List<Text> = [
  session("ana,c,46", unclear),
  session("ana,b,42", apart),
  session("ana,z,37", overlapping),
  session("ben,b,40.1", apart),
  session("ben,a,40.9", overlapping),
  session("cai,a,38", overlapping),
  session("cai,b,45", apart[..2]),
  session("dee,a,36", unclear),
  session("dee,b,47", unclear),
]
