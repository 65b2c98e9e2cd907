// The sample that README.md shows, and what the program prints for it.

const ledger_file: [u8] = embed "../samples/ledger.txt"
const records_file: [u8] = embed "../samples/ledger.csv"
const roles_file: [u8] = embed "../samples/ledger.roles"

pub const ledger = ledger_file.utf8_lossy()
pub const records = records_file.utf8_lossy()
pub const roles = roles_file.utf8_lossy()
