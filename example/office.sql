CREATE TABLE Customers (ID INT NOT NULL, Name TEXT, City TEXT);
CREATE TABLE Orders (ID INT NOT NULL, Customer INT, Product TEXT);

CREATE VIEW Everyone AS SELECT Name FROM Customers;

CREATE VIEW Buyers AS
SELECT c.Name FROM Customers c JOIN Orders o ON o.Customer = c.ID;

CREATE VIEW [Repeat buyers] AS
SELECT DISTINCTROW Customers.Name
FROM (Customers INNER JOIN Orders ON Customers.ID = Orders.Customer)
  INNER JOIN Orders AS Orders_1 ON Orders.Customer = Orders_1.Customer
ORDER BY Customers.Name;

CREATE VIEW Locals AS SELECT Name FROM Customers WHERE (((Customers.City)="Oslo"));

CREATE VIEW [Local buyers] AS
SELECT c.Name FROM Orders o, Customers c WHERE c.City = 'Oslo' AND c.ID = o.Customer;
