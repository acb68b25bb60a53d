// Ways to write a statement so that the checker can't see what it does.

pub fn hide(sql: Str) -> Text { "do $$ begin {sql}; end $$" }

pub type Disguise = plain | hidden | rolled_back | called

// The same statements, as the database runs them and as the checker gets them. The helpers that
// they call have to be defined before any table is.
pub data Script { plain: Text = "", disguised: Text = "", helpers: Text = "" }

// `number` names the statement's helper, so a different statement needs a different one.
pub fn Script.add(edit self, sql: Str, disguise: Disguise, number: Int) {
  if disguise is not :rolled_back { @plain += "{sql};" }
  helper = "helper_{number}()"
  if disguise is :called {
    @helpers += "create procedure {helper} as $$ begin {sql}; end $$;"
  }

  @disguised += match disguise {
    :plain => "{sql};"
    :hidden => "{hide(sql)};"
    :rolled_back => "commit; begin; {sql}; rollback;"
    :called => "call {helper};"
  }
}
