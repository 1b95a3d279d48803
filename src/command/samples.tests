// The puzzles that several of the command's tests share.

pub const nook = "map\nS.L\n...\n...\n\nroute S L\n\nwall bar 1\n##\n"

pub const bays = "map\nS.......L\n#...#...#\n\nroute S L\n\nwall stone 3\n#\n"

pub const lawn = "map\nS.....\n......\n....L.\n\nroute S L\n\nwall plank 2\n##\n\nwall stone 1\n#\n"
pub const lawn_entry = "// an entry\nstone 6,1\n\nplank 4,3 4,2\nplank  2,1  2,2\n"

const yard_file: [u8] = embed "../../puzzles/yard.txt"
pub const yard = yard_file.utf8_lossy()
