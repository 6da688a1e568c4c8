part of packer

proof fn fewer_flags_form_less(affixes: Affixes, entry: Entry, smaller: Entry) {
  require smaller.stem == entry.stem, every flag in smaller.flags { entry.flags.has(flag) }
  claim every form: Form {
    not form.comes_from(affixes, smaller) or form.comes_from(affixes, entry)
  }

  claim every word: Text {
    not smaller.makes(affixes, word) or entry.makes(affixes, word)
  }
}
