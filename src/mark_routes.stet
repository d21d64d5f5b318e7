// The routes that say how far a reader has read a view.
import json { Json }
import server/http { Request, Response, SignedIn }
import server/verbs { Verbs }
import ./marks
import ./membership { Reading }
import ./state { database }

pub fn add_routes(edit router: http.Router<Text>) {
  router.write("PUT /views/:id/mark", advance)
  router.write("DELETE /views/:id/mark", delete)
}

data NewMark is Json { visit: Int }
data MarkResponse is Json { mark: Int }

fn advance(caller: SignedIn<Text>, request: Request, id: Str, new: NewMark) -> Response {
  database.write(request, caller, (state, tx) => {
    mark = marks.advance(edit state, Reading { view: id, reader: tx.user_id }, new.visit)
    http.json_of(200, MarkResponse { mark })
  })
}

fn delete(caller: SignedIn<Text>, request: Request, id: Str) -> Response {
  database.write(request, caller, (state, tx) => {
    marks.delete(edit state, Reading { view: id, reader: tx.user_id })
    http.empty(204)
  })
}
