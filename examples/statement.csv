date,kind,amount,name,note
2024-01-05,client deposit,10000.00,Ann,
2024-01-12,client deposit,30000.00,Bo,
2024-02-01,purchase,20000.00,Yacht,
2024-03-04,client deposit,20000.00,Cy,
2024-04-15,withdrawal,30000.00,,wages and rent
2024-05-02,firm deposit,5000.00,,fees received
2024-05-20,repayment,3000.00,,after the audit
