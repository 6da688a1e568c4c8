// What a flag is for, if a setting declares it and it names no group of affixes.

// A mark's name is what `expand --only` takes and `explain` prints.
pub table Mark | setting: Str {
  keepcase     | "KEEPCASE"
  nosuggest    | "NOSUGGEST"
  forbidden    | "FORBIDDENWORD"
}

// No line may have a flag that's `unsupported`, or `shared` by two settings.
pub type Role = mark(Mark) | compound | only_in_compounds | unsupported | shared

// The role of the flags in a setting's value. Only a compound rule has room for several.
pub fn declared_by(setting: Str, flag_count: Size) -> Role {
  if setting == "COMPOUNDRULE" { return :compound }
  if flag_count != 1 { return :unsupported }
  if Mark.all.first_where(mark => mark.setting == setting) is some(mark) { return :mark(mark) }
  if setting == "ONLYINCOMPOUND" { :only_in_compounds } else { :unsupported }
}
