fn main() { Console.print("THE CAROUSEL BREAKOUT") }
