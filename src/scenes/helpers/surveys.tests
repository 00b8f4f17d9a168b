// The questionnaires that several subjects use, and the calls that their scenes begin with.
import /src/sample
import ./client { enter, send, start_interview }
import ./replies { field, is_progress, records_in }
import ./requests { answer, confirm, copy_to, force_finish }

pub const ages = `{"questions":[{"name":"age","min":0,"max":120}]}`

pub const homes = `
  {"questions":[
    {"name":"tenure","scope":"household","choices":{"own":1,"rent":2}},
    {"name":"age","min":0,"max":120},
    {"name":"income","min":0,"max":999999}]}
  `.replace("\n", "")

pub const labor = sample.definition.replace("\n", "")

pub const too_long = `{"type":"conflict","check":"worked_too_long","person":"ann"}`

pub fn enter_ann_as_worker() {
  for request in [
    answer("", "tenure", "1"),
    answer("ann", "age", "24"),
    answer("ann", "works", "1"),
  ] {
    expect is_progress(send(request))
  }
}

pub const jobs = `
  {"questions":[
    {"name":"age","min":0,"max":120},
    {"name":"relation","choices":{"head":1,"other":2}},
    {"name":"works","choices":{"yes":1,"no":2},"ask_if":"age >= 15"},
    {"name":"hours","min":1,"max":168,"ask_if":"works is yes"},
    {"name":"years","min":0,"max":100,"ask_if":"works is yes"}],
   "checks":[
    {"name":"too_long","conflict_if":"years > age"},
    {"name":"long_week","conflict_if":"hours > 80","soft":true},
    {"name":"two_heads","conflict_if":"count(member.relation is head) > 1","soft":true}]}
  `.replace("\n", "")

pub const long_week = `{"type":"conflict","check":"long_week","person":"ann","soft":true}`

pub fn start_long_week() {
  start_interview(jobs, `["ann"]`)
  expect field(enter("ann", "age=41 relation=head works=yes hours=90"), "raised") == "[{long_week}]"
}

// Returns the questionnaire with one more soft check, which comes first.
pub fn with_soft_check(definition: Str, name: Str, condition: Str) -> Text {
  check = "\{\"name\":\"{name}\",\"conflict_if\":\"{condition}\",\"soft\":true},"
  definition.replace(`"checks":[`, `"checks":[` + check)
}

pub const newcomers = `
  {"questions":[
    {"name":"age","min":0,"max":120},
    {"name":"born","choices":{"here":1,"abroad":2}},
    {"name":"years_here","min":0,"max":120,"ask_if":"born is abroad"}],
   "checks":[{"name":"newcomer","conflict_if":"years_here < 1","soft":true}]}
  `.replace("\n", "")

// Ann has just arrived from abroad, and Bo hasn't said where he was born.
pub fn start_newcomers() {
  start_interview(newcomers)
  _ = enter("ann", "age=41 born=abroad years_here=0")
  _ = enter("bo", "age=40")
}

// Bo turns out to have come with Ann. Only her conflict is confirmed, so the finish is forced.
pub fn finish_newcomers() {
  start_newcomers()
  for request in [
    copy_to("bo", "years_here"),
    answer("bo", "born", `"abroad"`),
    confirm("newcomer", "ann"),
  ] {
    expect is_progress(send(request))
  }

  _ = records_in(send(force_finish))
}
