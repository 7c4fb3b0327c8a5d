// A desk's word lists, and how its copy is laid out. The defaults suit English wire copy.
//
// An entry matches whole words. If it starts with a capital, so must the copy, and apart from that
// the case of A to Z is ignored: "Mass." matches "MASS." but not "mass.". In a title, so is the
// case of accented and other letters, and ' and ’ match each other. Anything else has to be the
// same. An opener or an elision with a mark inside it, such as "Don't", could never match, and is
// refused.

pub data Style {
  // No sentence ends after one of these. The final period is optional here and in `abbreviations`.
  // One is only an abbreviation where a period or & alone joins it to the word before it, as in
  // WEATHER.GOV, unless that word is listed here too, or is an initial with its period.
  titles: List<Text> = standard_titles,
  // One of these only ends a sentence before an opener, or at the end of a paragraph.
  abbreviations: List<Text> = standard_abbreviations,
  // Names whose marks don't end a sentence, such as "Panic! at the Disco". A space matches any run
  // of spaces and line breaks.
  exceptions: List<Text> = [],
  // Words that start sentences and not names, as "The" does in "He left the U.S. The trip…".
  openers: List<Text> = standard_openers,
  // Words that start with an apostrophe, which would otherwise open a quotation.
  elisions: List<Text> = standard_elisions,
  // Words that show which sentence attributes a quotation.
  speech_verbs: List<Text> = standard_speech_verbs,
  // Whether every line break (LF or CRLF) starts a paragraph, as a blank line does. Leave it off
  // for copy that's wrapped.
  paragraph_per_line: Bool = false,
}

pub const standard_titles = word_list("""
  Adm. Amb. Asst. Atty. Brig. Capt. Cmdr. Col. Cpl. Det. Dr. Drs. Fr. Gen. Gov. Govs. Hon. Insp. Lt.
  Maj. Messrs. Mlle. Mme. Mr. Mrs. Ms. Msgr. Mx. Pfc. Pres. Prof. Pvt. Rep. Reps. Rev. Rt. Sen.
  Sens. Sgt. Spc. Supt. e.g. i.e. vs.
  """)

// "St." and "Sec." are here and not titles, because a story may well end on Main St. or the SEC.
pub const standard_abbreviations = word_list("""
  Jan. Feb. Mar. Apr. Aug. Sep. Sept. Oct. Nov. Dec.
  Ala. Ariz. Ark. Calif. Colo. Conn. Del. Fla. Ga. Ill. Ind. Kan. Ky. La. Mass. Md. Mich. Minn.
  Miss. Mo. Mont. Neb. Nev. Okla. Ore. Pa. Tenn. Va. Vt. Wash. Wis. Wyo.
  Assn. Ave. Blvd. Bros. Co. Corp. Cos. Dept. Dist. Inc. Jr. Ltd. Mt. No. Nos. Prop. Rd. Sec. Sr.
  St. Ste. Univ. approx. etc. ft. lb. lbs. oz. pp. v. vol.
  """)

pub const standard_openers = word_list("""
  A According After Although An And As At Because Before But Despite During For He Her His How
  However I If In It Its Many Meanwhile Most My Neither Now On Our She Since So Some That The Their
  Then There These They This Those We What When Where While Who Why With Yet You
  """)

pub const standard_elisions =
  word_list("'bout 'cause 'em 'er 'im 'n 'round 's 't 'til 'till 'tis 'twas")

pub const standard_speech_verbs = word_list("""
  according added adds announced answered argued asked asks called cried declared demanded explained
  insisted noted posted read recalled replied responded said say saying says screamed shouted stated
  tells testified told tweeted warned whispered wondered writes wrote yelled
  """)

fn word_list(words: Str) -> List<Text> { words.words().map(word => Text(word)) }
