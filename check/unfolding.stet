// Works out the pattern as it lies unfolded: its lines, its faces and the vertices that fail.

import ./asking { ask, faults_found }
import /marks { MarkedFace }
import /paper/drawing { Drawing }
import /paper/excuses { checks_each_vertex, excuses_of }
import /paper/faces { Faces }
import /paper/joining { join_lines }
import /paper/mesh { Mesh, check_outline }
import /paper/notices { find_notices }
import /progress { Canceled, Progress }
import /promises { keeps_each_crease, keeps_mark, no_crease_is_lost }
import /report { Face, Report }
import /sheet { Sheet }

pub fn unfolded(drawing: Drawing, edit report: Report, keep_going: fn(Progress) -> Bool) -> Sheet {
  claim (ask failed _) == fails Canceled
  claim if succeeds {
    keeps_each_crease(result.mesh, report.notices, drawing.creases)
      and checks_each_vertex(result.faults, result.mesh, drawing.tolerances)
      and keeps_mark(result.mark, drawing.mark)
  }

  check_outline(drawing, step => ask(keep_going, step))
  network = join_lines(drawing, step => ask(keep_going, step))
  mesh = Mesh(drawing, network)
  report.notices = find_notices(drawing, network, mesh, step => ask(keep_going, step))
  proof no_crease_is_lost(drawing, network, mesh, report.notices)

  faces = Faces(mesh)
  mark = drawing.mark.map(it => MarkedFace(it, mesh, faces, drawing.tolerances.join))
  faults = faults_found(mesh, drawing.tolerances, keep_going)
  excuses = excuses_of(drawing, mesh, report.notices)
  sheet = Sheet { frame: drawing.frame, faces, mesh, faults, excuses, mark }
  report.faces = sheet.faces.rims.map(rim => Face { corners: sheet.places(rim) })
  sheet
}
