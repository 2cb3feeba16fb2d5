fn main() { Console.print("NOTES ON THE CLOTHESLINE") }
