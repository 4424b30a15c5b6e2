// The states that the parser's proofs speak of.

part of parser

spec fn Parser.has_only_grants(self) -> Bool {
  @section_heading is none
    and @township_heading is none
    and @clause.restatements.size == 0
    and @clause.exceptions.entries.size == 0
    and @acreages_ahead.size == 0
    and @grants.with_township == 0
    and every entry in @grants.entries { entry.is_plain() }
}

spec fn Parser.is_in_plain_list(self) -> Bool {
  @has_only_grants()
    and @grants.with_sections == 0
    and @last_whole is none
    and (@clause.comma_pair is none) == (@grants.entries.size <= 1)
}

spec fn Parser.chains(self) -> List<List<Part>> { @grants.entries.map(entry => entry.parts) }

// Says whether the next tract is the first, or follows a part and just a comma.
spec fn Parser.continues_plainly(self, previous: Item?) -> Bool {
  before = previous else return @grants.entries.size == 0
  @grants.entries.size > 0
    and not before.is_whole()
    and @reader.count_since(before.end) == 1
    and @reader.peek(-1) is :comma
}

spec fn Parser.sees_comma_and_part(self) -> Bool {
  @reader.peek(0) is :comma and tokens.leads_to_part(@reader.tokens, @reader.at + 1)
}

spec fn Parser.sees_no_heading(self) -> Bool {
  @reader.peek(0) is not :section | :digits(_)
    or plain.last_section_at(@reader.tokens, @reader.at) is not none
}

// The rest of the description, if it's a plain list and nothing so far alters its meaning.
spec fn Parser.plain_list_ahead(self) -> PlainList? {
  if not @is_in_plain_list() or @reader.peek(-1) is :conjunction { return none }
  plain.list_at(@reader.tokens, @reader.at)
}

spec fn Parser.has_read(self, list: PlainList) -> Bool {
  @has_only_grants()
    and @reader.peek(0) is :end
    and @grants.entries.size == list.chains.size
    and @grants.with_sections == list.chains.size
    and every at, entry in @grants.entries {
      entry.parts == list.chains[at]
        and entry.sections.numbers().size == 1
        and entry.sections.numbers()[0] == list.section
    }
}

// After a tract of a plain list, a comma leads to more of it. Otherwise all of it has been read.
spec fn Parser.ends_tract_of(self, list: PlainList, last: Item) -> Bool {
  if last.is_whole() { return false }
  if @reader.peek(0) is not :comma {
    return @has_read(list) and (@clause.comma_pair is none) == (list.chains.size == 1)
  }

  @is_in_plain_list()
    and @sees_comma_and_part()
    and @reader.count_since(last.end) == 0
    and plain.list_at(@reader.tokens, @reader.at + 1) is some(rest)
    and list.chains == @chains() + rest.chains
    and list.section == rest.section
}
