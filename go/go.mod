module quantity.example

go 1.24
