// The files that a test starts with, and the command lines that use them.
import ../main { with_files }

pub const originals_file = """
  trace,date,direction,routing,account,name,amount
  1,2027-01-11,debit,011000015,0042,Ann Lee,100.00
  2,2027-01-08,credit,021000021,0077,Bo Diaz,25.00
  """

pub const calendar_file = "date,kind\n2027-01-18,holiday\n"

pub const ach_header = "trace,date,direction,routing,account,name,amount,account_type,class"
pub const bank_csv = """
  bank_routing,bank_name,company_name,company_id
  011000015,First Example Bank,Acme Payroll,1123456789
  """

// On January 19, `first` reverses 60.00 of original 1, and is too late for original 2. Then only
// the 40.00 of `second` fits.
pub fn with_plain_files(scene: fn()) {
  with_files(
    [
      ("originals", originals_file),
      ("first", "id,trace,amount\nR1,1,60\nR2,2,\n"),
      ("second", "id,trace,amount\nR3,1,60\nR4,1,40\n"),
      ("calendar", calendar_file),
    ],
    scene,
  )
}

// One original of 100.00 that a bank file can carry. `first` asks for 60.00 of it, and `second` for
// 60.00 and then 40.00.
pub fn with_ach_files(is_zero_lost: Bool = false, scene: fn()) {
  trace = if is_zero_lost { "11000010000001" } else { "011000010000001" }
  originals = "{ach_header}\n{trace},2027-01-19,debit,011000015,0042,Ann Lee,100.00,checking,PPD\n"
  with_files(
    [
      ("originals", originals),
      ("first", "id,trace,amount\nR1,011000010000001,60\n"),
      ("second", "id,trace,amount\nR2,011000010000001,60\nR3,011000010000001,40\n"),
      ("calendar", calendar_file),
      ("bank", bank_csv),
    ],
    scene,
  )
}

// Files for a run on January 7, with cells that a spreadsheet has quoted or mangled. Only the first
// two originals have sound accounts.
pub fn with_spreadsheet_files(scene: fn()) {
  originals = """
    {ach_header}
    011000010000001,2027-01-05,debit,011000015,0042,"Lee, Ann",100.00,checking,PPD
    011000010000002,2027-01-05,credit,021000021,Ab-12 9,"Bo ""B"" Diaz",250.00,savings,CCD
    011000010000003,2027-01-05,debit,011000015,1.23457E+11,Cy Okafor,40.00,checking,PPD
    011000010000004,2027-01-05,debit,011000015,'0042,Di Novak,15.00,checking,PPD
    011000010000005,2027-01-05,debit,011000015,N/A,Ed Sato,8.00,checking,PPD

    """
  with_files(
    [
      ("originals", originals),
      ("whole", "id,trace,amount\nR1,011000010000001,\n"),
      ("calendar", "date,kind,\n2027-01-01,holiday,New Year\n"),
      ("bank", bank_csv),
    ],
    scene,
  )
}

pub fn command(requests: Str, date: Str = "2027-01-19") -> Text {
  "originals {requests} calendar sent --date {date}"
}

pub fn ach_command(requests: Str, date: Str = "2027-01-19") -> Text {
  command(requests, date) + " --ach bank"
}
