// Gives each line its role, from its shape and the lines before it, which may be on earlier pages.

import ./shapes { Row, Shape }

const max_hanging_indent = 4

pub type Role =
  | blank
  | rule
  | heading
  | note
  | section
  | detail
  | wrapped  // more of the last detail
  | carried
  | total
  | page_total
  | unknown  // has figures that can't be placed

// The last entry, while more lines may be added to it.
data OpenEntry { text_offset: Int, has_amounts: Bool }

pub type Context {
  // false on a cover page, and under another table's titles
  pub readonly is_in_table: Bool = false,
  entry: OpenEntry? = none,
  pub readonly follows_entry: Bool = false,
  is_at_page_top: Bool = true,
  follows_total: Bool = false,                    // carried or not
  pub readonly follows_total_rule: Bool = false,  // a rule that's straight under such a total
}

pub fn Context.new() -> Context { Context {} }

// A guess at the context in the middle of a report.
pub fn Context.in_table() -> Context { Context { is_in_table: true } }

pub fn Context.has_open_entry(self) -> Bool { @entry is not none }

pub fn Context.start_page(edit self, has_titles_on_top: Bool) {
  if has_titles_on_top { @is_in_table = true }
  @follows_entry = false
  @is_at_page_top = true
  (@follows_total, @follows_total_rule) = (false, false)
}

pub fn Context.next_role(edit self, row: Row) -> Role {
  // A total, carried or not, is never made an entry or a part of one.
  claim if row.shape is :carried | :total | :page_total { result is not :detail | :wrapped }

  // In the table, it's passed on to be checked.
  claim if old @is_in_table and row.shape is :carried { result is :carried }
  claim if old @is_in_table and row.shape is :total { result is :total }
  claim if old @is_in_table and row.shape is :page_total { result is :page_total }
  claim if row.shape is :stray_total { result is :unknown }

  // No line with amounts is passed over as if it were only text.
  claim if has_figures(row.shape) { result is not :blank | :rule | :heading | :note | :section }

  // A wrapped line always has an entry to belong to.
  claim if result is :wrapped { old @entry is not none }

  // An entry leaves the same context whatever came before, and the text that's straight under it
  // doesn't change that. So the shortcut in ordinary.stet need only pass the last entry of a run.
  claim if old @is_in_table and row.shape is :entry {
    result is :detail and @is_under_entry(row.text_offset)
  }

  claim every offset: Int {
    if (old self).is_under_entry(offset)
        and is_loose_text(row.shape)
        and row.text_offset >= offset {
      result is :wrapped and self == old self
    }
  }

  role = if @is_in_table and @continues_entry(row) {
    :wrapped
  } else if not @is_in_table and row.has_loose_amount and row.shape is not :heading {
    :unknown  // A cover's figures needn't line up with the table's.
  } else if @is_in_table and @starts_undated_entry(row) {
    :detail
  } else {
    own_role(@is_in_table, row.shape)
  }

  @advance(row, role)
  role
}

// This settles every field.
spec fn Context.is_under_entry(self, text_offset: Int) -> Bool {
  @is_in_table
    and @follows_entry
    and not @is_at_page_top
    and not @follows_total
    and not @follows_total_rule
    and @entry is some(entry)
    and entry.text_offset == text_offset
    and entry.has_amounts
}

spec fn is_loose_text(shape: Shape) -> Bool {
  shape is :text | :remark | :continuation | :total_label | :other_titles | :stray_amount
}

pub spec fn has_figures(shape: Shape) -> Bool {
  shape is :entry | :unkeyed_entry | :bare_amounts | :carried | :total | :page_total | :garbled
    | :stray_amount | :stray_total
}

fn Context.continues_entry(self, row: Row) -> Bool {
  entry = @entry else return false
  is_next = (@follows_entry or @is_at_page_top) and row.text_offset >= entry.text_offset
  match row.shape {
    :text | :total_label | :other_titles | :stray_amount => is_next
    // A centered "(Continued)" at the top of a page isn't part of a description.
    :remark =>
      is_next and (@follows_entry or row.text_offset - entry.text_offset <= max_hanging_indent)
    // There, this is how a section's name is repeated.
    :continuation => is_next and @follows_entry
    :unkeyed_entry | :bare_amounts => is_next and not entry.has_amounts
    else => false
  }
}

// Where a day's date is printed once, only its place tells "V-3  Bearings" from "4100  Turbines".
fn Context.starts_undated_entry(self, row: Row) -> Bool {
  text_offset = row.entry_offset else return false
  @entry?.text_offset == text_offset and @continues_entry(Row { ..row, text_offset })
}

table own_role(is_in_table: Bool, shape: Shape) -> Role {
  _     | :blank                                     => :blank
  _     | :rule                                      => :rule
  _     | :heading or :titles                        => :heading
  _     | :note or :remark or :other_titles          => :note
  _     | :page_foot                                 => :note
  _     | :bare_amounts or :garbled or :stray_amount => :unknown
  _     | :stray_total                               => :unknown
  true  | :section or :text or :continuation         => :section
  true  | :entry or :unkeyed_entry or :dated_text    => :detail
  true  | :carried                                   => :carried
  true  | :total or :total_label                     => :total
  true  | :page_total                                => :page_total
  false | :section or :text or :continuation or :total_label or :dated_text => :note
  false | :entry or :unkeyed_entry or :carried or :total or :page_total => :unknown
}

fn Context.advance(edit self, row: Row, role: Role) {
  @follows_total_rule = @follows_total and role is :rule
  @follows_total = role is :total | :page_total | :carried
  if row.shape is :page_foot { return }
  @follows_entry = role is :detail | :wrapped
  if role is :detail | :wrapped | :total | :unknown { @is_at_page_top = false }
  match role {
    :detail => {
      @entry = if row.shape is :entry | :unkeyed_entry {
        OpenEntry { text_offset: row.text_offset, has_amounts: true }
      } else {
        OpenEntry { text_offset: row.entry_offset else row.text_offset, has_amounts: false }
      }
    }
    :wrapped => if row.shape is :unkeyed_entry | :bare_amounts and edit @entry is some(entry) {
      entry.has_amounts = true
    }
    :total | :unknown => @entry = none
    // A section's name may be repeated above the rest of a description that the page break cut.
    :section => if not @is_at_page_top { @entry = none }
    :heading => if row.shape is :titles { @is_in_table = true }
    :note => if row.shape is :other_titles { @is_in_table = false }
    :blank | :rule | :carried | :page_total => {}
  }
}
