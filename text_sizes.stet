// Where ISO 8601 text can end, for parsing, printing and labels. Its fields are always in the same
// places:
//
//   YYYY-MM-DDTHH:MM:SS.ffffff
//   0    5  8  11 14 17 20

part of dateword

const date_size = 10
const minutes_size = 16
const seconds_size = 19
const milliseconds_size = 23
const full_size = 26
