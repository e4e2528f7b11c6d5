// The first line of each CSV report, without its ending.

const session = "speaker,session,age_months"
const pair = "language_a,vowel_a,language_b,vowel_b"
const comparison = "language_a,vowel_a,samples_a,language_b,vowel_b,samples_b,overlap"

pub const kept = "line,{session},language,vowel,f1_bark,f2_bark,distance_bark"
pub const rejected = "line,reason"
pub const sessions = "{session},kept,screened_out,scale,scale_from"
pub const vowels = "age,language,vowel,speakers,samples,f1_bark,f2_bark,distance_bark"
pub const overlap = "age,{comparison}"
pub const bilingual = "{session},{comparison},pillai,p,verdict"
pub const speakers_by_age = "age,{pair},speakers,apart,overlapping,unclear,median_overlap"
pub const children = "speaker,{pair},sessions,course,separated_at_months"
