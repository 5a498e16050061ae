// The subjects that claimants can book a callback about.
import json { Json }
import server/http { Request, Response, SignedIn, Staff }
import server/verbs { Verbs }
import ./office { Name, Subject, Title, Urgency }
import ./state { database }

pub fn add_routes(edit router: http.Router<Text>) {
  router.read("GET /subjects", list)
  router.write("PUT /subjects/:subject", save)
}

data SubjectView is Json { subject: Text, title: Text, urgency: Urgency }
data SubjectList is Json { subjects: List<SubjectView> }

fn list(_: SignedIn<Text>, request: Request) -> SubjectList {
  database.read(request, state => {
    var subjects = List<SubjectView>()
    for (subject, Subject { title, urgency }) in state.office.subjects.all().to_list() {
      subjects.push(SubjectView { subject, title, urgency })
    }

    SubjectList { subjects }
  })
}

data SubjectForm is Json { title: Title, urgency: Urgency }

fn save(caller: Staff<Text>, request: Request, subject: Name, form: SubjectForm) -> Response {
  database.write(request, caller, (state, _) => {
    state.office.subjects.put(subject, Subject { title: form.title, urgency: form.urgency })
    http.empty(204)
  })
}
