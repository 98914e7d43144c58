# Who Gets Paid First
A full-screen terminal program that shows where the money from the sale of a house runs out.
