fn main() { Console.print("Everything Warm at Six") }
