import ./grid { Cell }
import ./wriggle { Rest }

// Where the animal starts, and where it has to get to. There may be no way between them.
pub data Course { start: Rest, ferns: Cell }
