// Groups failure reports by their likely cause, and keeps the groups from one run to the next.

pub module

import ./reports

pub type Report = reports.Report
