// What supervisors tell the service about the office.
import server/store

// What a subject or an agent is called in paths and uploads.
pub type Name = Text
  where 1 <= it.size <= 32 and it.bytes.all(byte => byte is 'a'..='z' | '0'..='9' | '-' | '_'),
    "must be 1 to 32 lower-case letters, digits, hyphens or underscores"

pub type Title = Text where not it.is_blank() and it.size <= 200, "must have 1 to 200 bytes"

// 5 is the most urgent.
pub type Urgency = Int where 1 <= it <= 5

pub data Subject { title: Title, urgency: Urgency }

pub type Office { pub subjects: store.Table<Text, Subject> = store.Table() }
pub Office is store.Tables

pub fn Office.is_same_as(self, before: Office) -> Bool {
  Office { subjects } = self  // A new table won't compile until it's listed here.
  subjects.all_changes(before.subjects, (_, _, _) => false)
}
