// What the rules' tests share.
import ./mesh { Mesh }
import ./sheet { Sheet }

pub fn mesh_of(sheet: Sheet) -> Mesh { Mesh.of(sheet) else panic("the walls don't match up") }
